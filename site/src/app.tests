import shading { vec2 }
import test_tabs { TestColor, css, open_tab, wait }
import ./helpers { colors_at, colors_from, open_paused, ribbon_at, skip_to, text_of }
import ./places {
  crews_jackhammer, elders_jackhammer, elders_second_song, elders_third_song, in_the_creek,
  in_the_sky, on_the_road, stacked_at,
}

with test_tabs

test "the machines sound, and next dawn the bird gives them back" {
  set_time_limit(120s)
  tab = open_paused()
  expect text_of(tab, "h2") == "Autumn, year 1"
  expect ribbon_at(tab, crews_jackhammer) == "OOO.OO.OOO..O.O.OOO"
  expect not ribbon_at(tab, elders_jackhammer).has('O')
  skip_to(tab, 1)
  expect ribbon_at(tab, elders_jackhammer) == "OOO.OO.OOO..O.O.OOO"
  expect ribbon_at(tab, elders_second_song) == "W..W..W..W..W..W..W"
  expect ribbon_at(tab, elders_third_song) == "RR...RR...RRRRRRRRR"
}

test "the creek is drawn in green" {
  set_time_limit(120s)
  water = colors_from(open_paused(), in_the_creek, 1)[0]
  expect water.g > water.r * 2
}

test "by year thirty moss has the road, and the jackhammer has one orange square" {
  set_time_limit(120s)
  tab = open_paused()
  expect colors_from(tab, on_the_road, 15).all(tar => tar.b > tar.g)
  skip_to(tab, 33)
  expect colors_from(tab, on_the_road, 15)
    .all(moss => moss.g > moss.b + 15 and moss.g > moss.r + 15)
  song = ribbon_at(tab, elders_jackhammer)
  expect song.bytes.count(tile => tile == 'O') == 1 and song.bytes.count(tile => tile == 'g') >= 10
  expect song.replace("g", "O").replace("b", "O") == "OOO.OO.OOO..O.O.OOO"
  expect text_of(tab, ".when > *")
    == "Autumn, year 30 | 1 of the jackhammer’s 13 orange squares left"
}

test "as it plays, the old jackhammer's green tiles ripple, and its other tiles hold still" {
  set_time_limit(120s)
  tab = open_paused()
  skip_to(tab, 33)
  song = ribbon_at(tab, elders_jackhammer)
  tab.click("Play")
  var frames = List<List<TestColor>>()
  for _ in 0..6 {
    wait(500ms)
    frames.push(colors_from(tab, elders_jackhammer, 19))
  }

  for beat, tile in song.bytes {
    levels = frames.map(frame => frame[beat].g).sorted()
    expect if tile == 'g' { levels[5] - levels[0] > 15 } else { levels[5] == levels[0] }
  }
}

test "night darkens the sky, and leaves the moon bright" {
  set_time_limit(120s)
  tab = open_paused()
  expect colors_from(tab, in_the_sky, 1)[0].g > 140
  tab.click("Hurry")
  wait(4s)
  expect colors_from(tab, in_the_sky, 1)[0].g < 70
  expect colors_at(tab, [vec2(1275, 92)])[0].g > 170
}

test "the days pass only while it's playing, and run on past the end of the slider" {
  set_time_limit(120s)
  tab = open_paused()
  skip_to(tab, 33)
  wait(12s)
  expect text_of(tab, "h2") == "Autumn, year 30"
  tab.click("Play")
  wait(5s)
  expect text_of(tab, "h2") == "Autumn, year 30"
  wait(5s)
  tab.click("Pause")
  expect text_of(tab, "h2") == "Winter, year 31"
  expect tab.value("Years") == "34" and text_of(tab, ".years span") == "Year 1 | 31"
}

test "going back shows the same story, and the words follow the birds" {
  set_time_limit(120s)
  tab = open_paused()
  skip_to(tab, 8)
  expect text_of(tab, ".caption")
    == "Wattle is gone. Myrtle takes the mound, and has never heard a machine."
  song = ribbon_at(tab, elders_jackhammer)
  skip_to(tab, 30)
  skip_to(tab, 4)
  expect text_of(tab, ".caption") == "A young bird, Myrtle, has come to listen."
  skip_to(tab, 8)
  expect ribbon_at(tab, elders_jackhammer) == song
}

test "it plays by itself, and a touched song unrolls down to the machine" {
  set_time_limit(120s)
  tab = open_tab("/")
  tab.set_frame_rate(2)
  expect not tab.is_visible("The chainsaw itself")
  wait(2s)
  expect tab.is_visible("The chainsaw itself")
  skip_to(tab, 1)
  tab.click("The reversing truck, as Wattle sings it")
  wait(3s)
  expect ribbon_at(tab, stacked_at(24)) == "W..W..W..W..W..W..W"
  expect ribbon_at(tab, stacked_at(27)) == "W..W..W..W..W..W..W"
  expect ribbon_at(tab, stacked_at(30)) == "..................."
}

test "nothing breaks under random pressing" {
  set_time_limit(240s)
  open_paused().run_random_steps(30)
}
