// The page's state: which story is being told, and how far it has got.
import ./rules/story { Story }
import ./rules/timetable { Timetable }
import ./scene/picture { Picture }

// A hidden tab gets no frames, so a longer gap than this doesn't move the story any further.
const longest_frame_ms = 250.0

// The page opens with the jackhammer already in the air.
const opening_seconds: F32 = 5.2

var tale = Story(Random.below(1_000_000))
pub var day = 0
var seconds = opening_seconds

// How long the mist and the water have been moving.
var clock = 0.0

live today = Timetable(@tale.chronicle, @day)

pub fn current_picture() -> Picture { Picture(@tale.chronicle, @today, @seconds, F32(@clock)) }

task pass_time {
  var last_frame = await Window.next_frame()
  loop {
    now = await Window.next_frame()
    advance(min(now - last_frame, longest_frame_ms) / 1000.0)
    last_frame = now
  }
}

fn advance(passed: F64) {
  @clock += passed
  @seconds += F32(passed)
  if @seconds < @today.length { return }
  @seconds -= @today.length
  @tale.tell_through(@day + 1)
  @day += 1
}
