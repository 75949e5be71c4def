// Which of the machines' songs a bird sings in each season, and how they wear away.
import random { Rng }
import ./birds
import ./calendar { Season }
import ./chronicle { Chronicle, Retelling, Telling, ends_by }
import ./first_try { keeps_try_rules }
import ./lesson { borrow, has_just_sung, has_lesson, latest_lesson, was_kept_up, whim_chance }
import ./song { Song, Sound }

// There's room by the log for only so many ribbons, besides a whistle.
const most_learned_a_day = 2

// What the bird on the mound sings, in order.
pub fn repertoire(season: Season) -> List<Sound> {
  claim every sound: Sound {
    result.has(sound) == (sound.is_machine and not is_rested(sound, season))
  }

  match season {
    :autumn => [:jackhammer, :truck, :chainsaw]
    :winter => [:jackhammer, :truck, :jackhammer, :chainsaw, :truck, :jackhammer]
    :spring => [:jackhammer, :chainsaw, :truck]
    :summer => [:jackhammer, :chainsaw]
  }
}

// A young bird tries the start of what he hears, and always sings less than his elder. So in summer
// he has only the jackhammer.
pub fn learners_share(heard: [Sound]) -> [Sound] {
  heard[..min(most_learned_a_day, heard.size - 1)]
}

pub fn rehearse(edit chronicle: Chronicle, day: Int, bird: Int, sound: Sound, edit rng: Rng) {
  proved require ends_by(chronicle.tellings, day) and birds.is_in_gully(bird, day)
  proved require has_lesson(chronicle.tellings, bird, sound, birds.arrival_day(bird) + 1)
  proved require keeps_try_rules(chronicle.tellings, day)
  claim succeeds and keeps_try_rules(chronicle.tellings, day)
  claim has_just_sung(old chronicle.tellings, chronicle.tellings, bird, sound, day)

  parent = latest_lesson(chronicle, bird, sound)
  heard = chronicle.tellings[parent].song

  // While the machines are there to correct him, he gets them right.
  is_restless = faithful_run(chronicle, parent) >= patience(heard) or rng.chance(whim_chance)
  swaps = is_restless and not calendar.is_crew_here(day)
  loan = if swaps { borrow(chronicle, day, heard, edit rng) } else { none }

  chronicle.retell(day, Retelling { bird, parent, loan })
}

// How many times running a song can be retold unchanged. Orange squares wear away fastest.
fn patience(song: Song) -> Int {
  if song.count_from(:jackhammer) > 1 { 2 } else { 6 }
}

fn faithful_run(chronicle: Chronicle, id: Int) -> Int {
  retelling = chronicle.tellings[id].retelling else return 0
  if retelling.loan is none { 1 + faithful_run(chronicle, retelling.parent) } else { 0 }
}

// No machine's song goes unsung for two days running, so the next bird is there in time to hear it.
pub spec fn are_machines_alive(tellings: [Telling], day: Int) -> Bool {
  every sound: Sound {
    if day > 0 and sound.is_machine { was_kept_up(tellings, sound, last_due(sound, day - 1)) }
  }
}

spec fn last_due(sound: Sound, day: Int) -> Int {
  if is_rested(sound, calendar.season(day)) { day - 1 } else { day }
}

spec fn is_rested(sound: Sound, season: Season) -> Bool { sound == :truck and season == :summer }
