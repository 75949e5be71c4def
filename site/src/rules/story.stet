// Decides what happens on each day: whether it rains, who sings what, and which tiles they swap. It
// only proposes, and the chronicle refuses anything that would break a rule. That would stop the
// page, so the claims here show that it never happens.
import random { Rng }
import ./birds
import ./calendar { Season }
import ./chronicle { Chronicle, Loan, Refusal, Retelling, Telling, ends_by, may_borrow }
import ./song { Song, Sound, source_of }
import ./whistle { Whistle }

const rain_chance = 0.35
const whim_chance = 0.18

// The jackhammer takes only this many tiles from the rain, so that it ends up green.
const most_rain_in_jackhammer = 2

// The whistle is down to one violet tile this many years on, if not a little sooner.
const years_to_wear_whistle = 25

// The same seed and whistle always tell the same story, however far ahead it's told at a time.
pub type Story {
  pub readonly seed: Int,
  pub readonly whistled: Whistle?,
  pub readonly days: Int,
  pub readonly chronicle: Chronicle,
}
  claim is_ready_for(@chronicle.tellings, @days)
  claim follows(@chronicle.tellings, @whistled, @days)
  claim is_whistle_alive(@chronicle.tellings, @whistled, @days)
  claim keeps_try_rules(@chronicle.tellings, @days)
  claim every day in 0..@days { has_due_try(@chronicle.tellings, day) }

pub fn Story.new(seed: Int, whistled: Whistle? = none) -> Story {
  claim result.seed == seed and result.whistled == whistled

  var story = Story { seed, whistled, days: 0, chronicle: Chronicle() }
  story.tell_through(whistled?.day else 0)
  story
}

// The same days are told again from the start, so nothing is left of an earlier whistle.
pub fn Story.restarted_with(self, whistled: Whistle?) -> Story {
  claim result.seed == @seed and result.whistled == whistled and result.days >= @days

  var story = Story(@seed, whistled: whistled)
  story.tell_through(@days - 1)
  story
}

pub fn Story.tell_through(edit self, last_day: Int) {
  claim tell_day never failed
  claim @days > last_day and @seed == old @seed and @whistled == old @whistled

  // What has been told is never rewritten.
  claim (old @chronicle.tellings).is_prefix_of(@chronicle.tellings)

  while @days <= last_day {
    // The whistle has its own random numbers, so that it leaves every other song as it was.
    var rng = random.stream(@seed, @days), whistle_rng = random.stream(@seed, -1 - @days)
    tell_day(edit @chronicle, @days, @whistled, edit rng, edit whistle_rng) catch refusal {
      panic("the story broke a rule: {refusal.name}")
    }

    @days += 1
  }
}

fn tell_day(
  edit chronicle: Chronicle,
  day: Int,
  whistled: Whistle?,
  edit rng: Rng,
  edit whistle_rng: Rng,
) {
  proved require is_ready_for(chronicle.tellings, day)
  proved require follows(chronicle.tellings, whistled, day)
  proved require is_whistle_alive(chronicle.tellings, whistled, day)
  proved require keeps_try_rules(chronicle.tellings, day)
  claim succeeds and is_ready_for(chronicle.tellings, day + 1)
  claim follows(chronicle.tellings, whistled, day + 1)
  claim is_whistle_alive(chronicle.tellings, whistled, day + 1)
  claim keeps_try_rules(chronicle.tellings, day + 1) and has_due_try(chronicle.tellings, day)
  claim (old chronicle.tellings).is_prefix_of(chronicle.tellings)

  chronicle.ring_out(day, :creek)
  if not calendar.is_crew_here(day) and rng.chance(rain_chance) { chronicle.ring_out(day, :rain) }

  // On the first morning, he has yet to hear the machines.
  if day > 0 {
    tell_dawn(edit chronicle, day, whistled, edit rng, edit whistle_rng)
  }

  if calendar.is_crew_here(day) {
    for sound in Sound.all {
      if sound.is_machine { chronicle.ring_out(day, sound) }
    }
  }

  if whistled is some(today) and today.day == day { chronicle.hear_whistle(today) }
}

fn tell_dawn(
  edit chronicle: Chronicle,
  day: Int,
  whistled: Whistle?,
  edit rng: Rng,
  edit whistle_rng: Rng,
) {
  proved require 0 < day < chronicle.tellings.size and is_ready_for(chronicle.tellings, day)
  proved require follows(chronicle.tellings, whistled, day)
  proved require is_whistle_alive(chronicle.tellings, whistled, day)
  proved require keeps_try_rules(chronicle.tellings, day)
  claim succeeds and ends_by(chronicle.tellings, day) and is_ready_for(chronicle.tellings, day + 1)
  claim keeps_try_rules(chronicle.tellings, day + 1) and has_due_try(chronicle.tellings, day)
  claim follows(chronicle.tellings, whistled, day)
  claim if is_after(whistled, day) { was_kept_up(chronicle.tellings, :whistle, day) }
  claim (old chronicle.tellings).is_prefix_of(chronicle.tellings)

  sounds = repertoire(calendar.season(day))
  for at, sound in sounds {
    invariant every sung in sounds[..at] { was_kept_up(chronicle.tellings, sung, day) }

    rehearse(edit chronicle, day, birds.elder(day), sound, edit rng)
  }

  rehearse_whistle(edit chronicle, day, birds.elder(day), whistled, edit whistle_rng)

  youngster = birds.youngster(day) else return
  if day == birds.arrival_day(youngster) {
    // The truck isn't sung in summer, so a bird who comes then has never heard it.
    if sounds.has(:truck) { have_first_try(edit chronicle, day, youngster) }
    return
  }

  // From his second day on, he tries the start of what he hears.
  for sound in sounds[..min(2, sounds.size - 1)] {
    rehearse(edit chronicle, day, youngster, sound, edit rng)
  }

  rehearse_whistle(edit chronicle, day, youngster, whistled, edit whistle_rng)
}

fn repertoire(season: Season) -> List<Sound> {
  claim every sound: Sound {
    result.has(sound) == (sound.is_machine and not is_rested(sound, season))
  }

  match season {
    :autumn => [:jackhammer, :truck, :chainsaw]
    :winter => [:jackhammer, :truck, :jackhammer, :chainsaw, :truck, :jackhammer]
    :spring => [:jackhammer, :chainsaw, :truck]
    :summer => [:jackhammer, :chainsaw]
  }
}

// A bird copies the latest version that he has heard, but takes no lessons from a younger bird.
fn latest_lesson(chronicle: Chronicle, bird: Int, sound: Sound) -> Int {
  chronicle.tellings.find_last_where(telling => {
    telling.song.sound == sound and (telling.retelling?.bird else bird) <= bird
  }) else fail Refusal.never_heard
}

// It draws no random numbers, so that it leaves every other song as it was.
fn have_first_try(edit chronicle: Chronicle, day: Int, bird: Int) {
  proved require ends_by(chronicle.tellings, day) and day == birds.arrival_day(bird) and bird > 0
  proved require has_lesson(chronicle.tellings, bird, :truck, day)
  proved require keeps_try_rules(chronicle.tellings, day)
  claim succeeds and keeps_try_rules(chronicle.tellings, day + 1)
  claim chronicle.tellings.last() is some(sung)
    and chronicle.tellings == old chronicle.tellings + [sung]
    and sung.day == day
    and sung.song.sound == :truck
    and sung.retelling?.bird == bird

  chronicle.retell(day, Retelling { bird, parent: latest_lesson(chronicle, bird, :truck) })
}

fn rehearse(edit chronicle: Chronicle, day: Int, bird: Int, sound: Sound, edit rng: Rng) {
  proved require ends_by(chronicle.tellings, day) and birds.is_in_gully(bird, day)
  proved require has_lesson(chronicle.tellings, bird, sound, birds.arrival_day(bird) + 1)
  proved require keeps_try_rules(chronicle.tellings, day)
  claim succeeds and keeps_try_rules(chronicle.tellings, day)
  claim chronicle.tellings.last() is some(sung)
    and chronicle.tellings == old chronicle.tellings + [sung]
    and sung.day == day
    and sung.song.sound == sound
    and sung.retelling?.bird == bird

  parent = latest_lesson(chronicle, bird, sound)
  heard = chronicle.tellings[parent].song

  // While the machines are there to correct him, he gets them right.
  is_restless = faithful_run(chronicle, parent) >= patience(heard) or rng.chance(whim_chance)
  swaps = is_restless and not calendar.is_crew_here(day)
  loan = if swaps { borrow(chronicle, day, heard, edit rng) } else { none }

  chronicle.retell(day, Retelling { bird, parent, loan })
}

// The very first copy is exact. After that he keeps to `most_violet`, or is one swap ahead of it.
fn rehearse_whistle(
  edit chronicle: Chronicle,
  day: Int,
  bird: Int,
  whistled: Whistle?,
  edit rng: Rng,
) {
  proved require ends_by(chronicle.tellings, day) and birds.is_in_gully(bird, day)
  proved require follows(chronicle.tellings, whistled, day)
  proved require if is_after(whistled, day) {
    birds.arrival_day(bird) < day and has_lesson(chronicle.tellings, bird, :whistle, day - 1)
  }

  proved require keeps_try_rules(chronicle.tellings, day)
  claim succeeds and follows(chronicle.tellings, whistled, day)
  claim keeps_try_rules(chronicle.tellings, day)
  claim if is_after(whistled, day) {
    chronicle.tellings.last() is some(sung)
      and chronicle.tellings == old chronicle.tellings + [sung]
      and sung.day == day
      and sung.song.sound == :whistle
      and sung.retelling?.bird == bird
  } else {
    identical(chronicle, old chronicle)
  }

  original = whistled else return
  if day <= original.day { return }
  parent = latest_lesson(chronicle, bird, :whistle)
  heard = chronicle.tellings[parent]
  surplus = heard.song.count_from(:whistle) - most_violet(original, day)
  prove day - 1 <= heard.day <= day and is_in_step(heard, original)
  prove most_violet(original, day) >= 1
  prove 0 <= most_violet(original, heard.day) - most_violet(original, day) <= 1
  prove if heard.retelling is none { surplus <= 0 }
  is_restless = surplus > 0 or (surplus == 0 and rng.chance(whim_chance))
  swaps = is_restless and heard.retelling is not none
  loan = if swaps { borrow(chronicle, day, heard.song, edit rng) } else { none }

  chronicle.retell(day, Retelling { bird, parent, loan })
}

// Violet wears away evenly over the years, so a short tune lasts as long as a full one.
fn most_violet(original: Whistle, day: Int) -> Int {
  notes = original.tune.count(beat => beat != :rest)
  years = min(calendar.year(day) - calendar.year(original.day), years_to_wear_whistle)
  notes - (notes - 1) * years / years_to_wear_whistle
}

// How many times running a song can be retold unchanged. Orange squares wear away fastest.
fn patience(song: Song) -> Int {
  if song.count_from(:jackhammer) > 1 { 2 } else { 6 }
}

fn faithful_run(chronicle: Chronicle, id: Int) -> Int {
  retelling = chronicle.tellings[id].retelling else return 0
  if retelling.loan is none { 1 + faithful_run(chronicle, retelling.parent) } else { 0 }
}

fn borrow(chronicle: Chronicle, day: Int, song: Song, edit rng: Rng) -> Loan {
  claim every bird: Int {
    if birds.is_in_gully(bird, day) { may_borrow(chronicle.tellings, bird, song, result) }
  }

  // He gives up one of the original's tiles if he can spare one.
  claim if song.count_from(song.sound) > 1 { source_of(song.tiles[result.beat]) == song.sound }

  // He never swaps a tile for one just like it.
  claim chronicle.tellings.get(result.from)?.song.tiles.get(result.from_beat)
    != song.tiles.get(result.beat)

  wants_rain = song.sound != :jackhammer or song.count_from(:rain) < most_rain_in_jackhammer
  rain = if wants_rain { chronicle.rang_out(day, :rain) } else { none }
  from = rain else chronicle.rang_out(day, :creek) else panic("the creek is silent")
  beat = rng.choice(loosest_beats(song)) else panic("the song has no tile to spare")
  offered = chronicle.tellings[from].song.tiles
  tone = rng.choice(offered.filter(tone => tone != :rest and tone != song.tiles[beat]))
    else panic("the lender has only one tone")
  Loan { beat, from, from_beat: offered.find(tone) else panic("the tone wasn't offered") }
}

// The machine's own tiles wear away first, and so do the whistle's.
fn loosest_beats(song: Song) -> List<Int> {
  claim every beat in result { song.can_swap(beat) }
  claim if song.count_from(song.sound) > 1 {
    every beat in result { source_of(song.tiles[beat]) == song.sound }
  }

  loose = List.filled_by(song.tiles.size, beat => beat).filter(beat => song.can_swap(beat))
  unworn = loose.filter(beat => source_of(song.tiles[beat]) == song.sound)
  if unworn.is_empty() { loose } else { unworn }
}

// No machine's song goes unsung for two days running, so the next bird is there in time to hear it.
spec fn is_ready_for(tellings: [Telling], day: Int) -> Bool {
  // The creek sounds daily, so there are never enough days to overflow a bird's dates.
  0 <= day <= tellings.size and ends_by(tellings, day) and every sound: Sound {
    if day > 0 and sound.is_machine { was_kept_up(tellings, sound, last_due(sound, day - 1)) }
  }
}

spec fn last_due(sound: Sound, day: Int) -> Int {
  if is_rested(sound, calendar.season(day)) { day - 1 } else { day }
}

spec fn is_rested(sound: Sound, season: Season) -> Bool { sound == :truck and season == :summer }

// The machine itself, or the bird on the mound, has made this sound since a day.
spec fn was_kept_up(tellings: [Telling], sound: Sound, since: Int) -> Bool {
  any told in tellings {
    told.song.sound == sound
      and told.day >= since
      and if told.retelling is some(retelling) { retelling.bird == birds.elder(told.day) }
  }
}

spec fn has_lesson(tellings: [Telling], bird: Int, sound: Sound, since: Int) -> Bool {
  any told in tellings {
    told.song.sound == sound and told.day >= since and (told.retelling?.bird else bird) <= bird
  }
}

spec fn is_after(whistled: Whistle?, day: Int) -> Bool {
  whistled is some(original) and original.day < day
}

// The visitor or the bird on the mound made the whistle's sound on the day before this one.
spec fn is_whistle_alive(tellings: [Telling], whistled: Whistle?, day: Int) -> Bool {
  if is_after(whistled, day) { was_kept_up(tellings, :whistle, day - 1) }
}

// Every whistle is from this one, and there are none until `day` is past its own.
spec fn follows(tellings: [Telling], whistled: Whistle?, day: Int) -> Bool {
  every told in tellings {
    if told.song.sound == :whistle {
      whistled is some(original) and original.day < day and is_in_step(told, original)
    }
  }
}

spec fn is_in_step(told: Telling, original: Whistle) -> Bool {
  told.song.tune == original.tune
    and (if told.retelling is none { told.day == original.day } else { told.day > original.day })
    and 0 <= most_violet(original, told.day) - told.song.count_from(:whistle) <= 1
}

// Anything that a bird sings on the day that he comes.
spec fn is_first_try(told: Telling) -> Bool {
  told.retelling is some(retelling) and told.day == birds.arrival_day(retelling.bird)
}

// Each first try so far was before `day`, and was an exact copy and its bird's only one. Nobody has
// copied any of them.
spec fn keeps_try_rules(tellings: [Telling], day: Int) -> Bool {
  every id in 0..tellings.size {
    if tellings[id].retelling is some(retelling) {
      not is_first_try(tellings[retelling.parent])
        and if is_first_try(tellings[id]) { tellings[id].day < day and is_proper_try(tellings, id) }
    }
  }
}

// It's the last truck that was sung on the mound before it, which was that same morning.
spec fn is_proper_try(tellings: [Telling], id: Int) -> Bool {
  Telling { day, song, retelling } = tellings[id]
  Retelling { bird, parent, loan } = retelling else return false
  song.sound == :truck
    and song == tellings[parent].song
    and loan is none
    and tellings[parent].day == day
    and tellings[parent].retelling?.bird == birds.elder(day)
    and (every between in parent + 1..id { tellings[between].song.sound != :truck })
    and every earlier in 0..id { tellings[earlier].retelling?.bird != bird }
}

// A bird who comes on this day sings on it, unless it's summer.
spec fn has_due_try(tellings: [Telling], day: Int) -> Bool {
  bird = birds.youngster(day) else return true
  if day == birds.arrival_day(bird) and calendar.season(day) != :summer {
    any told in tellings { told.day == day and told.retelling?.bird == bird }
  }
}

// Whoever sings it, violet wears away gradually, and down to just one tile.
pub proof fn violet_wears_away(story: Story, id: Int) {
  require story.chronicle.tellings.get(id)?.song.sound == :whistle

  spec told = story.chronicle.tellings[id]
  claim story.whistled is some(original) and {
    years = calendar.year(told.day) - calendar.year(original.day)
    violet = told.song.tiles.count(tone => tone is :low | :middle | :high)
    (if years <= 5 { violet * 2 > original.tune.count(beat => beat != :rest) })
      and (if years >= 30 { violet == 1 })
  }
}
