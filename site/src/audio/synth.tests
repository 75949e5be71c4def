import ../rules/song { Song, Sound }
import ../rules/stories { whistle_on }

test "every tile is heard on its own beat, and every rest is silent" {
  tune = whistle_on(0, tune: "013200312010").tune
  sound = each(Sound.all)
  sung = if sound == :whistle { Song.whistled(tune) } else { Song(sound) }
  heard = samples(sung.tiles)
  expect heard.size == sung.tiles.size * 3150
  for beat, tone in sung.tiles {
    peak = heard[beat * 3150..(beat + 1) * 3150].map(sample => sample.abs()).max() else 0
    expect if tone == :rest { peak == 0 } else { 0.2 < peak < 1 }
  }
}

test "no two tones sound the same, so a swap can be heard" {
  (one, other) = (each(Tone.all), each(Tone.all))
  expect (samples([one]) == samples([other])) == (one == other)
}
