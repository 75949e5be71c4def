// Chooses what the speaker plays: the story's songs as they begin, a stack's rows, or a tune.
import ../audio/speaker { Speaker }
import ../rules/song { Song, Tone }
import ../rules/timetable { beats_a_second }
import ../scene/stack { Row }

const time_per_row = 1700ms

// Whether the story is heard. A stack or a tune is played when it's asked for, either way.
pub var is_on = false

// When the last song to be heard is over, leaving out the water. It's in milliseconds on the
// frames' clock, since a song goes on sounding while the story is paused.
var quiet_at = 0.0

// The row of the stack that's being played aloud.
pub var sounding_row: Int? = none

pub fn toggle() {
  @is_on = not @is_on
  if @is_on { Speaker.wake() } else { hush() }
}

// Songs keep their own tempo in a hurry, so there's no time for all of them to be heard.
pub fn begin_song(song: Song, now: F64, is_hurried: Bool) {
  if not @is_on { return }
  if not song.sound.is_water {
    if is_hurried and now < @quiet_at { return }
    @quiet_at = now + F64(song.tiles.size) * 1000.0 / F64(beats_a_second)
  }

  Speaker.play(song.tiles)
}

// Plays a stack aloud, from the machine up.
pub action recite(rows: List<Row>) {
  skip if running

  Speaker.wake()
  for i, row in reverse rows {
    telling = row.telling else continue
    @sounding_row = i
    Speaker.play(telling.song.tiles)
    await sleep(time_per_row)
  }

  @sounding_row = none
}

pub fn play_alone(tiles: List<Tone>) {
  Speaker.wake()
  hush()
  Speaker.play(tiles)
}

// Silences whatever is sounding, and the rest of a stack that's being played.
pub fn hush() {
  recite.stop()
  Speaker.hush()
  @quiet_at = 0.0
  @sounding_row = none
}
