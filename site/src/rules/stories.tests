// The stories and the whistles that tests start from.
import random { Rng }
import ./birds
import ./chronicle { Chronicle, Telling }
import ./story { Story }
import ./whistle { Whistle }

// The page tests open the story with this seed.
pub const usual_seed = 7

// It has seven notes, and rests at beats 2, 5, 6, 10 and 12.
pub const usual_tune = "103200312010"

pub fn whistle_on(day: Int, tune: Str = usual_tune) -> Whistle {
  whistle.from_code("{day}-{tune}") else panic("it wasn't read")
}

pub fn told_through(day: Int, seed: Int = usual_seed, whistled: Whistle? = none) -> Chronicle {
  var story = Story(seed, whistled: whistled)
  story.tell_through(day)
  story.chronicle
}

// A tune of so many notes, which fall on any beats.
pub fn any_whistle(edit rng: Rng, day: Int, notes: Int) -> Whistle {
  var digits = List.filled_by(12, beat => if beat < notes { "{rng.between(1, 3)}" } else { "0" })
  rng.shuffle(edit digits)
  whistle_on(day, tune: digits.join(""))
}

// The seasons and the birds come round every twelve days, so these days are of every kind.
pub fn whistle_for(seed: Int) -> Whistle {
  var rng = random.new(seed)
  (day, notes) = (rng.between(0, 20), rng.between(3, 12))
  any_whistle(edit rng, day, notes)
}

// Its singer was nowhere in the gully the day before.
pub fn is_by_newcomer(telling: Telling) -> Bool {
  telling.retelling is some(told) and not birds.is_in_gully(told.bird, telling.day - 1)
}
