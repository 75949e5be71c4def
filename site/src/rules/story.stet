// Decides what happens on each day: whether it rains, who sings what, and which tiles they swap. It
// only proposes, and the chronicle refuses anything that would break a rule.
import random { Rng }
import ./birds
import ./calendar { Season }
import ./chronicle { Chronicle, Loan, Retelling }
import ./song { Song, Sound, source_of }

const rain_chance = 0.35
const whim_chance = 0.18

// The jackhammer takes only this many tiles from the rain, so that it ends up green.
const most_rain_in_jackhammer = 2

// The same seed always tells the same story, however far ahead it's told at a time.
pub type Story { seed: Int, pub readonly days: Int, pub readonly chronicle: Chronicle }

pub fn Story.new(seed: Int) -> Story {
  var story = Story { seed, days: 0, chronicle: Chronicle() }
  story.tell_through(0)
  story
}

pub fn Story.tell_through(edit self, last_day: Int) {
  while @days <= last_day {
    var rng = random.stream(@seed, @days)
    tell_day(edit @chronicle, @days, edit rng) catch refusal {
      panic("the story broke a rule: {refusal.name}")
    }

    @days += 1
  }
}

fn tell_day(edit chronicle: Chronicle, day: Int, edit rng: Rng) {
  chronicle.ring_out(day, :creek)
  if not calendar.is_crew_here(day) and rng.chance(rain_chance) { chronicle.ring_out(day, :rain) }

  // On the first morning, he has yet to hear the machines.
  if day > 0 { tell_dawn(edit chronicle, day, edit rng) }
  if calendar.is_crew_here(day) {
    for sound in Sound.all {
      if sound.is_machine { chronicle.ring_out(day, sound) }
    }
  }
}

fn tell_dawn(edit chronicle: Chronicle, day: Int, edit rng: Rng) {
  sounds = repertoire(calendar.season(day))
  for sound in sounds {
    rehearse(edit chronicle, day, birds.elder(day), sound, edit rng)
  }

  // A young bird only listens on his first day. Then he tries the start of what he hears.
  youngster = birds.youngster(day) else return
  if day == birds.arrival_day(youngster) { return }
  for sound in sounds[..min(2, sounds.size - 1)] {
    rehearse(edit chronicle, day, youngster, sound, edit rng)
  }
}

fn repertoire(season: Season) -> List<Sound> {
  match season {
    :autumn => [:jackhammer, :truck, :chainsaw]
    :winter => [:jackhammer, :truck, :jackhammer, :chainsaw, :truck, :jackhammer]
    :spring => [:jackhammer, :chainsaw, :truck]
    :summer => [:jackhammer, :chainsaw]
  }
}

// A bird copies the latest version that he has heard, but takes no lessons from a younger bird.
fn rehearse(edit chronicle: Chronicle, day: Int, bird: Int, sound: Sound, edit rng: Rng) {
  parent = chronicle.tellings.find_last_where(telling => {
    telling.song.sound == sound and (telling.retelling?.bird else bird) <= bird
  }) else panic("nobody has made this sound")

  heard = chronicle.tellings[parent].song

  // While the machines are there to correct him, he gets them right.
  is_restless = faithful_run(chronicle, parent) >= patience(heard) or rng.chance(whim_chance)
  swaps = is_restless and not calendar.is_crew_here(day)
  loan = if swaps { borrow(chronicle, day, heard, edit rng) } else { none }

  chronicle.retell(day, Retelling { bird, parent, loan })
}

// How many times running a song can be retold unchanged. Orange squares wear away fastest.
fn patience(song: Song) -> Int {
  if song.count_from(:jackhammer) > 1 { 2 } else { 6 }
}

fn faithful_run(chronicle: Chronicle, id: Int) -> Int {
  retelling = chronicle.tellings[id].retelling else return 0
  if retelling.loan is none { 1 + faithful_run(chronicle, retelling.parent) } else { 0 }
}

fn borrow(chronicle: Chronicle, day: Int, song: Song, edit rng: Rng) -> Loan? {
  wants_rain = song.sound != :jackhammer or song.count_from(:rain) < most_rain_in_jackhammer
  rain = if wants_rain { chronicle.rang_out(day, :rain) } else { none }
  from = rain else try chronicle.rang_out(day, :creek)
  beat = try rng.choice(loosest_beats(song))
  offered = chronicle.tellings[from].song.tiles
  tone = try rng.choice(offered.filter(tone => tone != :rest and tone != song.tiles[beat]))
  Loan { beat, from, from_beat: try offered.find(tone) }
}

// The machine's own tiles wear away first.
fn loosest_beats(song: Song) -> List<Int> {
  loose = List.filled_by(song.tiles.size, beat => beat).filter(beat => song.can_swap(beat))
  unworn = loose.filter(beat => source_of(song.tiles[beat]) == song.sound)
  if unworn.is_empty() { loose } else { unworn }
}
