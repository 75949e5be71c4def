// Which story is being told, and how far it has got.
import ../rules/calendar
import ../rules/timetable { Timetable }
import ../rules/whistle { Whistle }
import ../scene/ribbon
import ./address
import ./panel
import ./sound

// A hidden tab gets no frames, so a longer gap than this doesn't move the story any further.
const longest_frame_ms = 500.0

// The page opens with the jackhammer already in the air.
const opening_seconds: F32 = 5.2

// The slider reaches year 30 at first, and grows if the story is left to run on.
const first_horizon = 33

// It also reaches this many years past a whistle.
const years_past_whistle = 30

const hurried_pace = 4.0

pub var tale = address.read_story()
pub var day = address.opening_day(@tale)
pub live today = Timetable(@tale.chronicle, @day)

// An address with a whistle opens at noon of its day.
pub var seconds = if @tale.whistled is none { opening_seconds } else { @today.noon }
pub var is_playing = not wants_less_motion()
pub var is_hurried = false

// How long the mist and the water have been moving. They don't hurry.
pub var clock = 0.0

pub live horizon = max(least_horizon(@tale.whistled), @tale.days - 1)
pub live ribbons = ribbon.ribbons_for(@tale.chronicle, @today)

pub live ribbons_in_air = @ribbons.filter(sung => {
  sung.start <= @seconds and ribbon.strength(@today.hour(@seconds)) > 0
})

pub fn wants_less_motion() -> Bool { Window.matches_media("(prefers-reduced-motion: reduce)") }

fn least_horizon(whistled: Whistle?) -> Int {
  original = whistled else return first_horizon
  calendar.last_day_of(calendar.year(original.day) + years_past_whistle)
}

task pass_time {
  run while @is_playing and panel.showing is :narration

  var last_frame = await Window.next_frame()
  loop {
    now = await Window.next_frame()
    advance(min(now - last_frame, longest_frame_ms) / 1000.0, now)
    last_frame = now
  }
}

fn advance(passed: F64, now: F64) {
  @clock += passed
  before = @seconds
  @seconds += F32(if @is_hurried { passed * hurried_pace } else { passed })
  for sung in @ribbons {
    if before <= sung.start < @seconds { sound.begin_song(sung.telling.song, now, @is_hurried) }
  }

  if @seconds < @today.length { return }
  @seconds = 0
  turn_to(@day + 1)
}

fn turn_to(new_day: Int) {
  @tale.tell_through(new_day)
  @day = new_day
}

// Lands at noon, when all of the day's songs are in the air.
pub fn skip_to(new_day: Int) {
  turn_to(new_day)
  @seconds = @today.noon
}

// Tells the story afresh with another whistle, or with none, and stays on the same day. That day is
// a different length now, so it lands at noon, or plays on from the new whistle.
pub fn start_over(whistled: Whistle?) {
  @tale = @tale.restarted_with(whistled)
  address.write_story(@tale)
  skip_to(@day)

  // The whistle is the day's last sound.
  if whistled is not none and @is_playing { @seconds = @today.cues[@today.cues.size - 1].start }
}

pub fn toggle_playing() { @is_playing = not @is_playing }

// Asking to hurry while it's paused sets it going.
pub fn toggle_hurry() {
  @is_hurried = not @is_hurried
  if @is_hurried { @is_playing = true }
}
