// The page's state: which story is being told, and how far it has got.
import ../rules/calendar
import ../rules/timetable { Timetable }
import ../rules/whistle { Beat, Day, Tune, Whistle }
import ../scene/ribbon { Ribbon }
import ../scene/stack { Stack }
import ./address
import ./sound

// A hidden tab gets no frames, so a longer gap than this doesn't move the story any further.
const longest_frame_ms = 500.0

// The page opens with the jackhammer already in the air.
const opening_seconds: F32 = 5.2

// The slider reaches year 30 at first, and grows if the story is left to run on.
const first_horizon = 33

// It also reaches this many years past a whistle.
const years_past_whistle = 30

const hurried_pace = 4.0

pub var tale = address.read_story()
pub var day = address.opening_day(@tale)
pub live today = Timetable(@tale.chronicle, @day)

// An address with a whistle opens at noon of its day.
pub var seconds = if @tale.whistled is none { opening_seconds } else { @today.noon }
pub var is_playing = not wants_less_motion()
pub var is_hurried = false

// How long the mist and the water have been moving. They don't hurry.
pub var clock = 0.0

// The song whose ancestors are showing. The story waits while there is one.
pub var touched: Ribbon? = none
pub var stack_age: F32 = 0
var stack_page = 0

// The tune that the visitor is making. The story waits for this too.
pub var draft: List<Beat>? = none
pub live is_composing = @draft is not none

pub live horizon = max(least_horizon(@tale.whistled), @tale.days - 1)

pub live ribbons = ribbon.ribbons_for(@tale.chronicle, @today)

pub live ribbons_in_air = @ribbons.filter(sung => {
  sung.start <= @seconds and ribbon.strength(@today.hour(@seconds)) > 0
})

pub live ancestors = @touched.map(sung => Stack(@tale.chronicle, sung, @stack_page))

fn wants_less_motion() -> Bool { Window.matches_media("(prefers-reduced-motion: reduce)") }

fn least_horizon(whistled: Whistle?) -> Int {
  original = whistled else return first_horizon
  calendar.last_day_of(calendar.year(original.day) + years_past_whistle)
}

task pass_time {
  run while @is_playing and @touched is none and not @is_composing

  var last_frame = await Window.next_frame()
  loop {
    now = await Window.next_frame()
    advance(min(now - last_frame, longest_frame_ms) / 1000.0, now)
    last_frame = now
  }
}

fn advance(passed: F64, now: F64) {
  @clock += passed
  before = @seconds
  @seconds += F32(if @is_hurried { passed * hurried_pace } else { passed })
  for sung in @ribbons {
    if before <= sung.start < @seconds { sound.begin_song(sung.telling.song, now, @is_hurried) }
  }

  if @seconds < @today.length { return }
  @seconds = 0
  turn_to(@day + 1)
}

fn turn_to(new_day: Int) {
  @tale.tell_through(new_day)
  @day = new_day
}

// Lands at noon, when all of the day's songs are in the air.
pub fn skip_to(new_day: Int) {
  turn_to(new_day)
  @seconds = @today.noon
}

pub fn toggle_playing() { @is_playing = not @is_playing }

// Asking to hurry while it's paused sets it going.
pub fn toggle_hurry() {
  @is_hurried = not @is_hurried
  if @is_hurried { @is_playing = true }
}

pub action open(sung: Ribbon) {
  restart if running

  @touched = sung
  @stack_page = 0
  @stack_age = if wants_less_motion() { stack.opening_seconds } else { 0 }
  began = await Window.next_frame()
  while @stack_age < stack.opening_seconds {
    now = await Window.next_frame()
    @stack_age = F32((now - began) / 1000.0)
  }
}

pub fn turn_page(step: Int) {
  sound.hush()
  @stack_page += step
}

pub fn close() {
  sung = @touched else return
  sound.hush()
  Window.focus("song-{sung.id}")
  @touched = none
}

pub fn open_draft() {
  @draft = if @tale.whistled is some(current) {
    current.tune
  } else {
    List.filled(whistle.beats_in_tune, Beat.rest)
  }
}

pub fn step_beat(index: Int) {
  if edit @draft is some(beats) { beats[index] = beats[index].next() }
}

pub fn hear_draft() {
  beats = @draft else return
  sound.play_alone(beats.map(beat => beat.tone))
}

// It does nothing if the tune is too short, or the day too late.
pub fn whistle_draft() {
  beats = @draft else return
  (some(in_time), some(tune)) = (Day.of(@day), Tune.of(beats)) else return
  start_over(Whistle { day: in_time, tune })

  // The whistle is the day's last sound.
  if @is_playing { @seconds = @today.cues[@today.cues.size - 1].start }
}

pub fn take_back() { start_over(none) }

// The day is a different length now, so this goes to its noon.
fn start_over(whistled: Whistle?) {
  @tale = @tale.restarted_with(whistled)
  skip_to(@day)
  close_draft()
  address.write_story(@tale)
}

pub fn close_draft() {
  if not @is_composing { return }
  sound.hush()
  Window.focus("whistle")
  @draft = none
}
