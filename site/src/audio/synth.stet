// Turns a song into sound, one tile to a beat, so that what's heard is just what's seen.
import math
import shading { exp, fract, random, sign, sin, smoothstep }
import ../rules/song { Tone }
import ../rules/timetable { beats_a_second }

pub const sample_rate = 44_100
const samples_a_beat = (F32(sample_rate) / beats_a_second).to_int_clamped()

pub fn samples(tiles: [Tone]) -> List<F32> {
  List.filled_by(tiles.size * samples_a_beat, i => {
    along = F32(i % samples_a_beat) / F32(samples_a_beat)

    // A beat that started or stopped dead would click.
    softening = smoothstep(0, 0.04, along) * smoothstep(1, 0.9, along)
    voice(tiles[i / samples_a_beat], along / beats_a_second, random(i) * 2 - 1) * softening
  })
}

// The water's notes are from one pentatonic scale, so a worn song turns into a tune.
fn voice(tone: Tone, seconds: F32, hiss: F32) -> F32 {
  match tone {
    :rest => 0
    :hammer => (0.45 * hiss + 0.35 * sign(wave(95, seconds)) + 0.15 * wave(2350, seconds))
      * exp(-seconds * 48)
    :beep => 0.28 * wave(1047, seconds) + 0.05 * wave(3141, seconds)
    :saw => 0.5 * (fract(seconds * 140) - 0.5) + 0.06 * hiss
    :pool => bubble(392, seconds)
    :ripple => bubble(523, seconds)
    :spray => bubble(659, seconds)
    :drop => 0.45 * wave(1568, seconds) * exp(-seconds * 55)
    :drizzle => (0.3 * wave(2349, seconds) + 0.08 * hiss) * exp(-seconds * 70)
    :low => whistled(880, seconds, hiss)
    :middle => whistled(1319, seconds, hiss)
    :high => whistled(1760, seconds, hiss)
  }
}

fn wave(hertz: F32, seconds: F32) -> F32 { sin(F32(math.tau) * hertz * seconds) }

// A bubble's note rises as it bursts.
fn bubble(hertz: F32, seconds: F32) -> F32 {
  0.6 * wave(hertz * (1 + seconds * 2.5), seconds) * exp(-seconds * 24)
}

// A whistler slides up to the note, and there's some breath in it.
fn whistled(hertz: F32, seconds: F32, hiss: F32) -> F32 {
  0.36 * wave(hertz, seconds + 0.001 * exp(-seconds * 90)) + 0.025 * hiss
}
