import ./stories { whistle_on }

test "the jackhammer stutters in orange, and the truck dots evenly in white" {
  expect Song(:jackhammer).tiles[..7] == [:hammer, :hammer, :hammer, :rest, :hammer, :hammer, :rest]
  expect Song(:jackhammer).count_from(:jackhammer) == 13
  for beat, tone in Song(:truck).tiles {
    expect tone == (if beat % 3 == 0 { Tone.beep } else { Tone.rest })
  }
}

test "a swap changes the one tile" {
  song = Song(:truck).swapped(3, :drop) else panic("the swap was refused")
  expect song.tiles[..7] == [:beep, :rest, :rest, :drop, :rest, :rest, :beep]
  expect song.count_from(:truck) == 6 and song.count_from(:rain) == 1
}

test "a swap that would change the rhythm is refused" {
  truck = Song(:truck)
  expect truck.swapped(1, :drop) is none
  expect truck.swapped(0, :rest) is none
  expect truck.swapped(each(-1, 19), :drop) is none
}

test "the last orange square stays" {
  var song = Song(:jackhammer)
  for beat in 0..19 { song = song.swapped(beat, :ripple) else song }
  expect song.count_from(:creek) == 12
  expect song.tiles[18] == :hammer
}

test "a whistle keeps the rests at its ends, and one violet tile" {
  var song = Song.whistled(whistle_on(0, tune: "000010203000").tune)
  for beat in 0..12 { song = song.swapped(beat, :drop) else song }
  expect song.tiles.map(tone => tone.name).join(" ")
    == "rest rest rest rest drop rest drop rest high rest rest rest"
}
