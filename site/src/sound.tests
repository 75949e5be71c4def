// What the page plays aloud, and when.
import random
import test_tabs { becomes_true, css, role, wait }
import ./audio/speaker { Speaker }
import ./helpers { Mute, open_paused, press, skip_to, text_of, tones_at }
import ./rules/song { Tone }
import ./rules/stories { usual_tune, whistle_on }
import ./scene/fixtures { noon_of }

test "it's silent until asked, and then each ribbon is heard once"
    with test_tabs, Speaker = Mute {} {
  set_time_limit(120s)
  tab = open_paused()
  tab.click("Hurry")
  wait(3s)
  tab.click("Hurry")
  tab.click("Sound")
  wait(24s)
  tab.click("Sound")
  tab.click("Hurry")
  wait(5s)
  heard = Speaker.play.calls.map(call => call.args.tiles[0])
  expect heard == [:pool, :hammer, :beep, :saw, :hammer, :beep, :saw]
  expect Speaker.hush.calls.size == 1
}

test "ancestors are played from the machine up, until they're closed"
    with test_tabs, Speaker = Mute {} {
  set_time_limit(120s)
  tab = open_paused()
  skip_to(tab, 9)
  tab.click("The jackhammer, as Myrtle sings it")
  tab.click("Hear it change")
  expect text_of(tab, ".sounding .who") == "The crew, year 1"
  wait(6s)
  tab.click("Back to the gully")
  wait(6s)
  expect Speaker.play.calls.map(call => call.args.tiles.count(tone => tone == :hammer))
    == [13, 13, 12, 11]
  expect Speaker.hush.calls.size == 1
}

test "a stack's rows sound 1.7 seconds apart, and the button says Stop until they're over"
    with test_tabs, Speaker = Mute {} {
  set_time_limit(120s)
  tab = open_paused(whistle_code: "5-{usual_tune}")
  skip_to(tab, 6)
  press(tab, "The whistle, as Myrtle sings it")
  tab.click("Hear it change")
  for singer in ["The visitor, year 2", "Wattle, year 3", "Myrtle, year 3"] {
    expect text_of(tab, ".sounding .who") == singer and tab.is_visible("Stop")
    wait(1699ms)
    expect text_of(tab, ".sounding .who") == singer
    wait(1ms)
  }

  wait(900ms)
  expect tab.count(css(".sounding")) == 0 and tab.is_visible("Hear it change")
  expect Speaker.play.calls.size == 3
}

test "turning a fold stops a long stack's sound" with test_tabs, Speaker = Mute {} {
  set_time_limit(120s)
  tab = open_paused(whistle_code: "40-{usual_tune}")
  skip_to(tab, 56)
  press(tab, "The jackhammer, as Wattle 2 sings it")
  press(tab, "Hear it change")
  expect tab.count(css(".sounding")) == 1 and Speaker.hush.calls.size == 0
  tab.click("9 earlier versions…")
  expect tab.count(css(".sounding")) == 0 and tab.is_visible("Hear it change")
  expect tab.count(css(".who")) == 11 and text_of(tab, ".fold") == "22 later versions…"
  wait(4s)
  expect Speaker.play.calls.size == 1 and Speaker.hush.calls.size == 1
}

test "the browser's own speaker can be started, stopped and started again" with test_tabs {
  set_time_limit(120s)
  tab = open_paused()
  tab.click("The creek itself")
  tab.click("Hear it")
  wait(1s)
  tab.click("Stop")
  expect tab.count(css(".sounding")) == 0
  wait(1s)
  tab.click("Hear it")
  expect tab.count(css(".sounding")) == 1
  wait(2s)
  expect tab.count(css(".sounding")) == 0 and tab.is_visible("Hear it")
}

test "of eight songs in a winter, Hurry lets the first and the fifth be heard, and shows them all"
    with test_tabs, Speaker = Mute {} {
  set_time_limit(120s)
  is_hurried = each(true, false)
  tab = open_paused()
  skip_to(tab, 5)
  tab.click("Sound")
  tab.click(if is_hurried { "Hurry" } else { "Play" })
  expect becomes_true(30s, () => tab.value("Years") == "6" and tab.count(css(".song")) == 9)
  wait(if is_hurried { 1s } else { 4s })

  ribbons = noon_of(6).ribbons
  songs = ribbons.map(sung => sung.telling.song.tiles)
  expect Speaker.play.calls.map(call => call.args.tiles)
    == (if is_hurried { [songs[0], songs[1], songs[5]] } else { songs })
  expect Speaker.hush.calls.size == 0
  for i, sung in ribbons { expect tones_at(tab, sung.lane, songs[i].size) == songs[i] }
}

test "a whistle is heard in its turn, but Hurry doesn't let it sound over another song"
    with test_tabs, Speaker = Mute {} {
  set_time_limit(120s)
  is_hurried = each(true, false)
  tab = open_paused(whistle_code: "5-{usual_tune}")
  tab.set_frame_rate(3)
  skip_to(tab, 6)
  tab.click("Sound")
  tab.click(if is_hurried { "Hurry" } else { "Play" })
  expect becomes_true(30s, () => tab.value("Years") == "7" and tab.count(css(".song")) == 8)
  wait(1s)

  // The fourth is Wattle's whistle, and the seventh is Myrtle's.
  songs = noon_of(7, whistled: whistle_on(5)).ribbons.map(sung => sung.telling.song.tiles)
  expect songs[4].size == 12 and songs[7].size == 12
  expect Speaker.play.calls.map(call => call.args.tiles)
    == (if is_hurried { [songs[0], songs[1], songs[5]] } else { songs })
}

// Nineteen beats, at fourteen a second.
const song_length = 1357ms

// With frames of this length, no song begins exactly on one, where it's seen before it's heard.
const frame = 333ms

test "whatever is pressed, a song is heard as it begins, unless it would be hurried over another"
    with test_tabs, Speaker = Mute {} {
  set_time_limit(240s)
  var day = each(1, 5, 9)
  var rng = random.new(day)
  tab = open_paused()
  tab.set_frame_rate(3)
  skip_to(tab, day - 1)
  tab.click("Hurry")
  expect becomes_true(10s, () => tab.value("Years") == "{day}")
  tab.click("Sound")

  var begun = 0, silenced = 0, quiet_at = Clock.monotonic(), due = List<List<Tone>>()
  for _ in 0..60 {
    match rng.below(16) {
      0 | 1 => tab.click("Hurry")
      2 => {
        tab.click("Pause")
        wait(frame * 3)
        tab.click("Play")
      }
      3 => {
        for _ in 0..2 { tab.click("Sound") }
        quiet_at = Clock.monotonic()
      }
      4 if tab.count(css(".song")) > 0 => {
        tab.click(role(:button, "The creek itself"))
        tab.click("Back to the gully")
        quiet_at = Clock.monotonic()
      }
      else => {}
    }

    wait(frame)
    if tab.value("Years") != "{day}" { (day, begun) = (day + 1, 0) }
    for sung in noon_of(day).ribbons[begun..max(begun, tab.count(css(".song")))] {
      begun += 1
      if not sung.telling.song.sound.is_machine { continue }
      if tab.attribute("Hurry", "aria-pressed") == "true" and Clock.monotonic() < quiet_at {
        silenced += 1
      } else {
        due.push(sung.telling.song.tiles)
        quiet_at = Clock.monotonic() + song_length
      }
    }

    expect Speaker.play.calls.map(call => call.args.tiles).filter(tiles => tiles.size == 19) == due
  }

  expect silenced > 0 and due.size > 0
}
