// How the birds hand down a visitor's whistle, and how its violet wears away.
import random { Rng }
import ./birds
import ./calendar
import ./chronicle { Chronicle, Retelling, Telling, ends_by }
import ./first_try { keeps_try_rules }
import ./lesson { borrow, has_just_sung, has_lesson, latest_lesson, was_kept_up, whim_chance }
import ./story { Story }
import ./whistle { Whistle }

// The whistle is down to one violet tile this many years on, if not a little sooner.
const years_to_wear_whistle = 25

// The very first copy is exact. After that he keeps to `most_violet`, or is one swap ahead of it.
pub fn rehearse_whistle(
  edit chronicle: Chronicle,
  day: Int,
  bird: Int,
  whistled: Whistle?,
  edit rng: Rng,
) {
  proved require ends_by(chronicle.tellings, day) and birds.is_in_gully(bird, day)
  proved require whistles_come_from(chronicle.tellings, whistled, day)
  proved require if is_after(whistled, day) {
    birds.arrival_day(bird) < day and has_lesson(chronicle.tellings, bird, :whistle, day - 1)
  }

  proved require keeps_try_rules(chronicle.tellings, day)
  claim succeeds and whistles_come_from(chronicle.tellings, whistled, day)
  claim keeps_try_rules(chronicle.tellings, day)
  claim if is_after(whistled, day) {
    has_just_sung(old chronicle.tellings, chronicle.tellings, bird, :whistle, day)
  } else {
    identical(chronicle, old chronicle)
  }

  original = whistled else return
  if day <= original.day { return }
  parent = latest_lesson(chronicle, bird, :whistle)
  heard = chronicle.tellings[parent]
  surplus = heard.song.count_from(:whistle) - most_violet(original, day)
  prove day - 1 <= heard.day <= day and is_true_to_whistle(heard, original)
  prove most_violet(original, day) >= 1
  prove 0 <= most_violet(original, heard.day) - most_violet(original, day) <= 1
  prove if heard.retelling is none { surplus <= 0 }
  is_restless = surplus > 0 or (surplus == 0 and rng.chance(whim_chance))
  swaps = is_restless and heard.retelling is not none
  loan = if swaps { borrow(chronicle, day, heard.song, edit rng) } else { none }

  chronicle.retell(day, Retelling { bird, parent, loan })
}

// Violet wears away evenly over the years, so a short tune lasts as long as a full one.
fn most_violet(original: Whistle, day: Int) -> Int {
  notes = original.tune.count(beat => beat != :rest)
  years = min(calendar.year(day) - calendar.year(original.day), years_to_wear_whistle)
  notes - (notes - 1) * years / years_to_wear_whistle
}

pub spec fn is_after(whistled: Whistle?, day: Int) -> Bool {
  whistled is some(original) and original.day < day
}

// The visitor or the bird on the mound made the whistle's sound on the day before this one.
pub spec fn is_whistle_alive(tellings: [Telling], whistled: Whistle?, day: Int) -> Bool {
  if is_after(whistled, day) { was_kept_up(tellings, :whistle, day - 1) }
}

// Every whistle is from this one, and there are none until `day` is past its own.
pub spec fn whistles_come_from(tellings: [Telling], whistled: Whistle?, day: Int) -> Bool {
  every told in tellings {
    if told.song.sound == :whistle {
      whistled is some(original) and original.day < day and is_true_to_whistle(told, original)
    }
  }
}

// It's of the visitor's tune, and has as much violet as its day allows, or one tile less.
spec fn is_true_to_whistle(told: Telling, original: Whistle) -> Bool {
  told.song.tune == original.tune
    and (if told.retelling is none { told.day == original.day } else { told.day > original.day })
    and 0 <= most_violet(original, told.day) - told.song.count_from(:whistle) <= 1
}

// Whoever sings it, violet wears away gradually, and down to just one tile.
pub proof fn violet_wears_away(story: Story, id: Int) {
  require story.chronicle.tellings.get(id)?.song.sound == :whistle

  spec told = story.chronicle.tellings[id]
  claim story.whistled is some(original) and {
    years = calendar.year(told.day) - calendar.year(original.day)
    violet = told.song.tiles.count(tone => tone is :low | :middle | :high)
    (if years <= 5 { violet * 2 > original.tune.count(beat => beat != :rest) })
      and (if years >= 30 { violet == 1 })
  }
}
