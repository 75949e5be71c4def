import test_tabs { becomes_true, css, wait }
import ./audio/speaker { Speaker }
import ./helpers { open_paused, skip_to, text_of, tones_at }
import ./rules/song { Tone }
import ./scene/fixtures { noon_of }

data Mute {}

Mute is Speaker {
  fn wake(self) {}
  fn play(self, _tiles: List<Tone>) {}
  fn hush(self) {}
}

test "it's silent until asked, and then each ribbon is heard once"
    with test_tabs, Speaker = Mute {} {
  set_time_limit(120s)
  tab = open_paused()
  tab.click("Hurry")
  wait(3s)
  tab.click("Sound")
  wait(6s)
  tab.click("Sound")
  wait(5s)
  heard = Speaker.play.calls.map(call => call.args.tiles[0])
  expect heard == [:pool, :hammer, :beep, :saw, :hammer, :beep, :saw]
  expect Speaker.hush.calls.size == 1
}

test "ancestors are played from the machine up, until they're closed"
    with test_tabs, Speaker = Mute {} {
  set_time_limit(120s)
  tab = open_paused()
  skip_to(tab, 9)
  tab.click("The jackhammer, as Myrtle sings it")
  tab.click("Hear it change")
  expect text_of(tab, ".sounding .who") == "The crew, year 1"
  wait(6s)
  tab.click("Back to the gully")
  wait(6s)
  expect Speaker.play.calls.map(call => call.args.tiles.count(tone => tone == :hammer))
    == [13, 13, 12, 11]
  expect Speaker.hush.calls.size == 1
}

test "the browser's own speaker can be started, stopped and started again" with test_tabs {
  set_time_limit(120s)
  tab = open_paused()
  tab.click("The creek itself")
  tab.click("Hear it")
  wait(1s)
  tab.click("Stop")
  expect tab.count(css(".sounding")) == 0
  wait(1s)
  tab.click("Hear it")
  expect tab.count(css(".sounding")) == 1
  wait(2s)
  expect tab.count(css(".sounding")) == 0 and tab.is_visible("Hear it")
}

test "of eight songs in a winter, Hurry lets the first and the fifth be heard, and shows them all"
    with test_tabs, Speaker = Mute {} {
  set_time_limit(120s)
  is_hurried = each(true, false)
  tab = open_paused()
  skip_to(tab, 5)
  tab.click("Sound")
  tab.click(if is_hurried { "Hurry" } else { "Play" })
  expect becomes_true(30s, () => tab.value("Years") == "6" and tab.count(css(".song")) == 9)
  wait(if is_hurried { 1s } else { 4s })

  ribbons = noon_of(6).ribbons
  songs = ribbons.map(sung => sung.telling.song.tiles)
  expect Speaker.play.calls.map(call => call.args.tiles)
    == (if is_hurried { [songs[0], songs[1], songs[5]] } else { songs })
  expect Speaker.hush.calls.size == 0
  for i, sung in ribbons {
    expect tones_at(tab, sung.lane.column, sung.lane.row, songs[i].size) == songs[i]
  }
}
