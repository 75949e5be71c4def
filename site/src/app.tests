import random { Rng }
import shading { vec2 }
import test_tabs { BrowserTab, TestColor, css, open_tab, wait }
import ./helpers { colors_at, colors_from, open_paused, ribbon_at, skip_to, text_of }
import ./places {
  crews_jackhammer, elders_jackhammer, elders_second_song, elders_third_song, in_the_creek,
  in_the_sky, on_the_road, stacked_at,
}
import ./scene/fixtures { noon_of }

with test_tabs

test "the machines sound, and next dawn the bird gives them back" {
  set_time_limit(120s)
  tab = open_paused()
  expect text_of(tab, "h2") == "Autumn, year 1"
  expect ribbon_at(tab, crews_jackhammer) == "OOO.OO.OOO..O.O.OOO"
  expect not ribbon_at(tab, elders_jackhammer).has('O')
  skip_to(tab, 1)
  expect ribbon_at(tab, elders_jackhammer) == "OOO.OO.OOO..O.O.OOO"
  expect ribbon_at(tab, elders_second_song) == "W..W..W..W..W..W..W"
  expect ribbon_at(tab, elders_third_song) == "RR...RR...RRRRRRRRR"
}

test "the creek is drawn in green" {
  set_time_limit(120s)
  water = colors_from(open_paused(), in_the_creek, 1)[0]
  expect water.g > water.r * 2
}

test "by year thirty moss has the road, and the jackhammer has one orange square" {
  set_time_limit(120s)
  tab = open_paused()
  expect colors_from(tab, on_the_road, 15).all(tar => tar.b > tar.g)
  skip_to(tab, 33)
  expect colors_from(tab, on_the_road, 15)
    .all(moss => moss.g > moss.b + 15 and moss.g > moss.r + 15)
  song = ribbon_at(tab, elders_jackhammer)
  expect song.bytes.count(tile => tile == 'O') == 1 and song.bytes.count(tile => tile == 'g') >= 10
  expect song.replace("g", "O").replace("b", "O") == "OOO.OO.OOO..O.O.OOO"
  expect text_of(tab, ".when > *")
    == "Autumn, year 30 | 1 of the jackhammer’s 13 orange squares left"
}

test "as it plays, the old jackhammer's green tiles ripple, and its other tiles hold still" {
  set_time_limit(120s)
  tab = open_paused()
  skip_to(tab, 33)
  song = ribbon_at(tab, elders_jackhammer)
  tab.click("Play")
  var frames = List<List<TestColor>>()
  for _ in 0..6 {
    wait(500ms)
    frames.push(colors_from(tab, elders_jackhammer, 19))
  }

  for beat, tile in song.bytes {
    levels = frames.map(frame => frame[beat].g).sorted()
    expect if tile == 'g' { levels[5] - levels[0] > 15 } else { levels[5] == levels[0] }
  }
}

test "night darkens the sky, and leaves the moon bright" {
  set_time_limit(120s)
  tab = open_paused()
  expect colors_from(tab, in_the_sky, 1)[0].g > 140
  tab.click("Hurry")
  wait(4s)
  expect colors_from(tab, in_the_sky, 1)[0].g < 70
  expect colors_at(tab, [vec2(1275, 92)])[0].g > 170
}

test "the days pass only while it's playing, and run on past the end of the slider" {
  set_time_limit(120s)
  tab = open_paused()
  skip_to(tab, 33)
  wait(12s)
  expect text_of(tab, "h2") == "Autumn, year 30"
  tab.click("Play")
  wait(5s)
  expect text_of(tab, "h2") == "Autumn, year 30"
  wait(5s)
  tab.click("Pause")
  expect text_of(tab, "h2") == "Winter, year 31"
  expect tab.value("Years") == "34" and text_of(tab, ".years span") == "Year 1 | 31"
}

test "going back shows the same story, and the words follow the birds" {
  set_time_limit(120s)
  tab = open_paused()
  skip_to(tab, 8)
  expect text_of(tab, ".caption")
    == "Wattle is gone. Myrtle takes the mound, and has never heard a machine."
  song = ribbon_at(tab, elders_jackhammer)
  skip_to(tab, 30)
  skip_to(tab, 4)
  expect text_of(tab, ".caption") == "A young bird, Myrtle, has come to listen."
  skip_to(tab, 8)
  expect ribbon_at(tab, elders_jackhammer) == song
}

test "a seed tells the same story whatever else is in the address" {
  set_time_limit(120s)
  tab = open_paused()
  addresses: List<Text> = ["/?seed=7", "/?from=mail&seed=7", "/?seed=7&from=mail", "/?seed=7#top"]
  for address in addresses {
    tab.visit(address)
    skip_to(tab, 13)
    expect ribbon_at(tab, elders_jackhammer) == "OOO.bO.ggO..g.g.gOg"
  }
}

test "it fits a phone, and slides a touched song's ancestors into view" {
  set_time_limit(120s)
  tab = open_paused(width: 360, height: 740)
  expect not tab.overflows_horizontally(css("html"))
  tab.resize(390, 800)
  skip_to(tab, 9)
  tab.click("The jackhammer, as Myrtle sings it")
  wait(1s)
  labels = tab.bounding_boxes(css(".who, .what"))
  expect labels.size > 10 and labels.all(box => box.x >= 0.0 and box.x + box.width <= 390.0)
}

test "on a phone that's held sideways, a touched song stays on the screen" {
  set_time_limit(120s)
  tab = open_paused(width: 844, height: 390)
  tab.tap("The jackhammer itself")
  wait(1s)
  expect tab.bounding_box(css(".who")).y >= 0.0
}

test "a touched song stays on the screen when the phone is turned upright" {
  set_time_limit(120s)
  tab = open_paused(width: 844, height: 390)
  tab.tap("The jackhammer itself")
  wait(1s)
  tab.resize(390, 844)
  wait(1s)
  expect tab.bounding_box(css(".what")).x <= 390.0
}

test "it plays by itself, and a touched song unrolls down to the machine" {
  set_time_limit(120s)
  tab = open_tab("/")
  tab.set_frame_rate(2)
  expect not tab.is_visible("The chainsaw itself")
  wait(2s)
  expect tab.is_visible("The chainsaw itself")
  skip_to(tab, 1)
  tab.click("The reversing truck, as Wattle sings it")
  wait(3s)
  expect ribbon_at(tab, stacked_at(24)) == "W..W..W..W..W..W..W"
  expect ribbon_at(tab, stacked_at(27)) == "W..W..W..W..W..W..W"
  expect ribbon_at(tab, stacked_at(30)) == "..................."
}

test "nothing breaks under random pressing" {
  set_time_limit(240s)
  open_paused().run_random_steps(30)
}

fn any_window(edit rng: Rng) -> (Int, Int) { (rng.between(320, 950), rng.between(280, 700)) }

// The touched song is in the window, and so is each ancestor that there's room for beneath it.
fn expect_stack_in_window(tab: BrowserTab, width: Int, height: Int) {
  (lefts, rights) = (tab.bounding_boxes(css(".who")), tab.bounding_boxes(css(".what")))
  margins = 60.0
  for row, left in lefts {
    if left.y - lefts[0].y > F64(height) - margins { break }

    // A row's tiles lie between its two labels.
    expect left.x + left.width >= 0.0 and rights[row].x <= F64(width)
    for label in [left, rights[row]] { expect 0.0 <= label.y <= F64(height) - label.height }
  }
}

test "any song's ancestors come into any window, and stay in it when it changes shape" {
  set_time_limit(240s)
  tab = open_paused()
  var rng = random.new(1)
  for _ in 0..16 {
    day = rng.between(0, 33)
    sung = rng.choice(noon_of(day).ribbons) else panic("the day is silent")
    (width, height) = any_window(edit rng)
    tab.resize(width, height)
    skip_to(tab, day)
    tab.tap(css("#song-{sung.id}"))
    wait(1s)
    expect_stack_in_window(tab, width, height)

    (new_width, new_height) = any_window(edit rng)
    tab.resize(new_width, new_height)
    wait(1s)
    expect_stack_in_window(tab, new_width, new_height)
    tab.press("escape")
  }
}

test "a visitor can scroll down a stack, even as that hides the phone's address bar" {
  set_time_limit(120s)
  tab = open_paused(width: 844, height: 200)
  skip_to(tab, 33)
  tab.tap("The jackhammer, as Banksia sings it")
  wait(1s)
  tab.scroll_by(css(".backdrop"), 0.0, 150.0)
  tab.resize(844, 250)
  wait(1s)
  rows = tab.bounding_boxes(css(".who"))
  expect rows[0].y < 0.0 and rows[rows.size - 1].y < 200.0
}
