// What the scene's tests share with the page's.
import ../rules/chronicle { Chronicle }
import ../rules/story { Story }
import ../rules/timetable { Timetable }
import ./picture { Picture }

// The page tests open the story with this seed.
pub const usual_seed = 7

pub fn told_through(day: Int, seed: Int = usual_seed) -> Chronicle {
  var story = Story(seed)
  story.tell_through(day)
  story.chronicle
}

pub fn noon_of(day: Int, clock: F32 = 0) -> Picture {
  told = told_through(day)
  today = Timetable(told, day)
  Picture(told, today, today.noon, clock)
}
