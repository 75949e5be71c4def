import ./story { Story }
import ./whistle

test "on the crew's last day the creek starts, then the bird, and then the machines" {
  var story = Story(1)
  story.tell_through(1)
  timetable = Timetable(story.chronicle, 1)
  expect timetable.cues.map(cue => cue.start) == [0, 2, 3.5, 5, 6.5, 8.5, 10.5]
  expect [F32(0), 7.5, 15, 21, 27].map(at => timetable.hour(at)) == [0, 0.25, 0.5, 0.75, 1]
}

fn story_with_whistle(seed: Int, whistle_day: Int?) -> Story {
  day = whistle_day else return Story(seed)
  Story(seed, whistled: whistle.from_code("{day}-103200312010") else panic("it wasn't read"))
}

test "the whistle takes its turn, whether it's the visitor's or the bird's" {
  starts = [0, 1].map(day => {
    var story = story_with_whistle(1, day)
    story.tell_through(1)
    Timetable(story.chronicle, 1).cues.map(cue => cue.start)
  })

  expect starts == [[0, 2, 3.5, 5, 6.5, 8, 10, 12], [0, 2, 3.5, 5, 6.5, 8.5, 10.5, 12.5]]
}

test "no bird is seen to start a song before its sources have finished sounding" (
  seed: u32,
  whistle_day: u8?,
) {
  var story = story_with_whistle(seed, whistle_day.map(day => Int(day % 20)))
  story.tell_through(20)
  tellings = story.chronicle.tellings
  for day in 0..=20 {
    cues = Timetable(story.chronicle, day).cues
    for cue in cues {
      retelling = tellings[cue.id].retelling else continue
      for source in cues.filter(c => c.id == retelling.parent or retelling.loan?.from == c.id) {
        expect source.start + F32(tellings[source.id].song.tiles.size) / beats_a_second < cue.start
      }
    }
  }
}
