import ./fixtures { difference, tone_shown_by }

fn over_three_seconds(tone: Tone, beat: Int) -> List<Rgb> {
  List.filled_by(60, tick => tone_color(tone, beat, F32(tick) / 20))
}

fn swing(colors: [Rgb]) -> F32 {
  levels = colors.map(color => color.g).sorted()
  levels[levels.size - 1] - levels[0]
}

test "any two tones are far enough apart in color that a swap can be seen" {
  (one, other) = (each(Tone.all), each(Tone.all))
  expect one == other or difference(hex(tone_code(one)), hex(tone_code(other))) > 0.3
}

test "however a tile ripples, it never looks like another tone" {
  tone = each(Tone.all)
  expect over_three_seconds(tone, 0).all(color => tone_shown_by(color) == tone)
}

test "the creek's tiles ripple, in a wave that runs along the song" {
  tone = each(Tone.pool, :ripple, :spray)
  for beat in 0..19 { expect swing(over_three_seconds(tone, beat)) > 0.15 }
  expect swing(List.filled_by(19, beat => tone_color(tone, beat, 0))) > 0.15
}

test "no other tile ripples" {
  tone = each(Tone.rest, :hammer, :beep, :saw, :drop, :drizzle, :low, :middle, :high)
  expect over_three_seconds(tone, 3).all(color => color == hex(tone_code(tone)))
}

test "the whistle's notes are violets, and a higher one is lighter" {
  notes = [Tone.low, :middle, :high].map(tone => hex(tone_code(tone)))
  expect notes.all(color => color.b > color.r > color.g)
  expect notes[0].g < notes[1].g < notes[2].g
}
