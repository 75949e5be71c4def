// Plays songs aloud. It's a port, so that a test can listen.
import browser
import ../rules/song { Tone }
import ./synth { sample_rate }

pub port Speaker {
  // A browser allows sound only once this has been called for a click or a key press.
  wake()
  play(tiles: List<Tone>)
  hush()
}

const volume = 0.4

var context: AudioContext? = none

// Everything that's sounding goes through this, so unplugging it silences them all.
var outlet: GainNode? = none

pub data WebSpeaker {}

pub WebSpeaker is Speaker {
  fn wake(self) {
    if speaker.context is none and window.supports("AudioContext") {
      speaker.context = AudioContext()
    }
  }

  fn play(self, tiles: List<Tone>) {
    audio = speaker.context else return
    samples = synth.samples(tiles)
    buffer = AudioBuffer(length: samples.size, sample_rate: sample_rate)
    buffer.copy_to_channel(Float32Array(samples), 0)
    gully = speaker.outlet else echoing_outlet(audio)
    speaker.outlet = gully
    source = AudioBufferSourceNode(audio, buffer: buffer)
    source.connect(gully)
    source.start()
  }

  fn hush(self) {
    if speaker.outlet.take() is some(gully) { gully.disconnect() }
  }
}

// The sides of the gully send back a few faint echoes.
fn echoing_outlet(audio: AudioContext) -> GainNode {
  direct = GainNode(audio, gain: volume)
  direct.connect(audio.destination)
  for (seconds, loudness) in [(0.047, 0.16), (0.113, 0.1), (0.241, 0.05)] {
    (delay, echo) = (DelayNode(audio, delay_time: seconds), GainNode(audio, gain: loudness))
    direct.connect(delay)
    delay.connect(echo)
    echo.connect(audio.destination)
  }

  direct
}
