// A visitor's tune, the day when it's whistled, and how the two are written in an address.
import ./song { Tone }

pub const beats_in_tune = 12
pub const fewest_notes = 3
pub const last_day = 999

// An address numbers these from 0, and a press steps through them in the same order.
pub table Beat | tone: Tone {
  rest         | :rest
  low          | :low
  middle       | :middle
  high         | :high
}

pub fn Beat.next(self) -> Beat { Beat.all[(Int(self) + 1) % Beat.all.size] }

pub type Tune = List<Beat>
  where it.size == beats_in_tune and it.count(beat => beat != :rest) >= fewest_notes

pub type Day = Int where 0 <= it <= last_day

pub data Whistle { day: Day, tune: Tune }

// Such as "5-103200312010".
pub fn Whistle.code(self) -> Text { "{@day}-{@tune.map(beat => "{Int(beat)}").join("")}" }

// It's none if the code is malformed, or is of a whistle that breaks the rules.
pub fn from_code(code: Str) -> Whistle? {
  (day, some(digits)) = code.cut('-') else return none
  var beats = List<Beat>()
  for digit in digits.bytes { beats.push(try Beat.all.get(Int(digit) - '0')) }
  Whistle { day: try Day.of(try day.parse_digits(10)), tune: try Tune.of(beats) }
}
