// How long each day lasts on the screen, and when each of its sounds begins. The sounds take turns,
// so a winter morning is longer than a summer one.
import ./calendar
import ./chronicle { Chronicle, Telling }

pub const beats_a_second: F32 = 14

// These are all in seconds.
const first_light: F32 = 2
const birds_turn: F32 = 1.5
const originals_turn: F32 = 2
const settling: F32 = 2.5
const rest_of_day: F32 = 8
const rest_of_working_day: F32 = 12

// `id` is a telling's number, and `start` is how many seconds into its day it begins.
pub data Cue { key id: Int, start: F32 }

// By `noon`, every song has been sung and has come to rest.
pub data Timetable { day: Int, cues: List<Cue>, noon: F32, length: F32 }

pub fn Timetable.new(chronicle: Chronicle, day: Int) -> Timetable {
  // Each of the day's tellings gets one cue, and nothing else does.
  claim result.day == day and result.cues.map(cue => cue.id) == chronicle.ids_on(day)

  var cues = List<Cue>(), next = first_light
  for id in chronicle.ids_on(day) {
    telling = chronicle.tellings[id]
    if telling.song.sound.is_water {
      cues.push(Cue { id, start: 0 })
    } else {
      cues.push(Cue { id, start: next })
      next += if telling.retelling is none { originals_turn } else { birds_turn }
    }
  }

  noon = next + settling
  rest = if calendar.is_crew_here(day) { rest_of_working_day } else { rest_of_day }
  Timetable { day, cues, noon, length: noon + rest }
}

// How far the day has gone: 0 before dawn, 0.5 at noon, and 1 at the end of the night.
pub fn Timetable.hour(self, seconds: F32) -> F32 {
  if seconds >= @noon { return 0.5 + (seconds - @noon) / (@length - @noon) / 2 }

  // The story opens in broad daylight, so the first dawn that's seen is the first rehearsal.
  if @day == 0 { 0.5 } else { seconds / @noon / 2 }
}

// The tellings that have begun and not yet ended.
pub fn Timetable.sounding(self, chronicle: Chronicle, seconds: F32) -> List<Telling> {
  @cues
    .filter(
      cue => 0
        <= (seconds - cue.start) * beats_a_second
        < F32(chronicle.tellings[cue.id].song.tiles.size)
    )
    .map(cue => chronicle.tellings[cue.id])
}
