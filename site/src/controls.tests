import test_tabs { css, wait }
import ./audio/speaker { Speaker }
import ./helpers { open_paused, skip_to, text_of }
import ./rules/song { Tone }

data Mute {}

Mute is Speaker {
  fn wake(self) {}
  fn play(self, _tiles: List<Tone>) {}
  fn hush(self) {}
}

test "it's silent until asked, and then each ribbon is heard once"
    with test_tabs, Speaker = Mute {} {
  set_time_limit(120s)
  tab = open_paused()
  tab.click("Hurry")
  wait(3s)
  tab.click("Sound")
  wait(6s)
  tab.click("Sound")
  wait(5s)
  heard = Speaker.play.calls.map(call => call.args.tiles[0])
  expect heard == [:pool, :hammer, :beep, :saw, :hammer, :beep, :saw]
  expect Speaker.hush.calls.size == 1
}

test "ancestors are played from the machine up, until they're closed"
    with test_tabs, Speaker = Mute {} {
  set_time_limit(120s)
  tab = open_paused()
  skip_to(tab, 9)
  tab.click("The jackhammer, as Myrtle sings it")
  tab.click("Hear it change")
  expect text_of(tab, ".sounding .who") == "The crew, year 1"
  wait(6s)
  tab.click("Back to the gully")
  wait(6s)
  expect Speaker.play.calls.map(call => call.args.tiles.count(tone => tone == :hammer))
    == [13, 13, 12, 11]
  expect Speaker.hush.calls.size == 1
}

test "the browser's own speaker can be started, stopped and started again" with test_tabs {
  set_time_limit(120s)
  tab = open_paused()
  tab.click("The creek itself")
  tab.click("Hear it")
  wait(1s)
  tab.click("Stop")
  expect tab.count(css(".sounding")) == 0
  wait(1s)
  tab.click("Hear it")
  expect tab.count(css(".sounding")) == 1
  wait(2s)
  expect tab.count(css(".sounding")) == 0 and tab.is_visible("Hear it")
}
