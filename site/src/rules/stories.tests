// The stories and the whistles that tests start from.
import ./chronicle { Chronicle }
import ./story { Story }
import ./whistle { Whistle }

// The page tests open the story with this seed.
pub const usual_seed = 7

// It has seven notes, and rests at beats 2, 5, 6, 10 and 12.
pub const usual_tune = "103200312010"

pub fn whistle_on(day: Int, tune: Str = usual_tune) -> Whistle {
  whistle.from_code("{day}-{tune}") else panic("it wasn't read")
}

pub fn told_through(day: Int, seed: Int = usual_seed, whistled: Whistle? = none) -> Chronicle {
  var story = Story(seed, whistled: whistled)
  story.tell_through(day)
  story.chronicle
}
