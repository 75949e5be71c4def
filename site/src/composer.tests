import test_tabs { BrowserTab, css, role, wait }
import ./audio/speaker { Speaker }
import ./helpers {
  Mute, beats_shown, has_whistle, make_tune, open_paused, press, skip_to, song_titles, text_of,
  tones_at, whistle_at,
}
import ./places { elders_jackhammer }
import ./rules/song { Tone }
import ./rules/stories { usual_tune, whistle_on }
import ./scene/fixtures { noon_of }

const all_rests = "000000000000"

const usual_tones: List<Tone> = [
  :low, :rest, :high, :middle, :rest, :rest, :high, :low, :middle, :rest, :low, :rest,
]

test "a tune needs three notes, and then becomes the day's last sound" with test_tabs {
  set_time_limit(120s)
  tab = open_paused()
  skip_to(tab, 5)
  press(tab, "Whistle")
  expect beats_shown(tab) == all_rests and not tab.is_visible("Take it back")
  tab.click("Beat 1, rest")
  tab.click("Beat 3, rest")
  press(tab, "Whistle it")
  expect text_of(tab, ".aside").contains("at least three notes") and tab.address() == "/?seed=7"
  expect beats_shown(tab) == "101000000000" and whistle_at(tab) == "101000000000"

  make_tune(tab, usual_tune)
  expect not text_of(tab, ".aside").contains("three notes")
  press(tab, "Whistle it")
  expect tab.count(css(".song")) == 7 and song_titles(tab).last() == "The whistle itself"
  expect whistle_at(tab) == usual_tune and tab.is_visible("Play")
  expect tab.address() == "/?seed=7&whistle=5-{usual_tune}"
  expect text_of(tab, "h2, .years span") == "Autumn, year 2 | Year 1 | 32"
  for day in 0..=5 {
    skip_to(tab, day)
    expect not song_titles(tab).any(title => title.starts_with("The whistle,"))
  }
}

test "the keyboard steps a beat through its notes, and the wall follows" with test_tabs {
  set_time_limit(120s)
  tab = open_paused()
  tab.press_in("Whistle", "enter")
  expect tab.is_focused("Beat 1, rest")
  tab.press("tab")
  for note in [1, 2, 3, 0] {
    tab.press(if note == 1 { "space" } else { "enter" })
    wait(1s)
    expect beats_shown(tab) == "0{note}0000000000" and whistle_at(tab) == beats_shown(tab)
  }

  tab.press("escape")
  expect tab.is_focused(role(:button, "Whistle"))
}

test "the story waits for the beats, and Cancel or Escape changes nothing" with test_tabs {
  set_time_limit(120s)
  tab = open_paused(whistle_code: "5-{usual_tune}")
  tab.click("Hurry")
  press(tab, "Whistle")
  expect beats_shown(tab) == usual_tune
  make_tune(tab, "223300312011")
  wait(10s)
  expect text_of(tab, "h2") == "Autumn, year 2" and whistle_at(tab) == "223300312011"
  if each(true, false) { tab.click("Cancel") } else { tab.press("escape") }
  wait(500ms)
  expect whistle_at(tab) == usual_tune and tab.address() == "/?seed=7&whistle=5-{usual_tune}"
  wait(4s)
  expect text_of(tab, "h2") == "Winter, year 3"
  press(tab, "Whistle")
  expect beats_shown(tab) == usual_tune
}

test "Hear it plays the tune as it stands, one playing at a time"
    with test_tabs, Speaker = Mute {} {
  set_time_limit(120s)
  tab = open_paused()
  press(tab, "Whistle")
  make_tune(tab, usual_tune)
  for _ in 0..2 { tab.click("Hear it") }
  expect Speaker.play.calls.map(call => call.args.tiles) == [usual_tones, usual_tones]
  expect Speaker.wake.calls.size > 0 and Speaker.hush.calls.size == 2
}

test "while it's playing, the story goes to the whistle's moment and plays on"
    with test_tabs, Speaker = Mute {} {
  set_time_limit(120s)
  tab = open_paused()
  skip_to(tab, 5)
  tab.click("Sound")
  tab.click(each("Play", "Hurry"))
  press(tab, "Whistle")
  make_tune(tab, usual_tune)
  tab.click("Whistle it")
  expect song_titles(tab).last() == "The whistle itself" and Speaker.play.calls.size == 0
  wait(1s)
  expect Speaker.play.calls.map(call => call.args.tiles) == [usual_tones]
  wait(13s)
  expect tab.value("Years") != "5"
}

// The canvas has just these songs on it.
fn expect_songs_of(tab: BrowserTab, day: Int, whistle_day: Int?) {
  skip_to(tab, day)
  ribbons = noon_of(day, whistled: whistle_day.map(on => whistle_on(on))).ribbons
  expect tab.count(css(".song")) == ribbons.size
  for sung in ribbons.filter(sung => sung.telling.song.sound == :whistle) {
    expect tones_at(tab, sung.lane, 12) == sung.telling.song.tiles
  }
}

test "a new whistle replaces the old, and is just as it would be from its address" with test_tabs {
  set_time_limit(240s)
  tab = open_paused(whistle_code: "5-{usual_tune}")
  for day in [35, 7] { skip_to(tab, day) }
  press(tab, "Whistle")
  press(tab, "Whistle it")
  expect tab.address() == "/?seed=7&whistle=7-{usual_tune}"
  expect text_of(tab, "h2, .years span") == "Spring, year 4 | Year 1 | 34"
  for day in [5, 6] {
    skip_to(tab, day)
    expect not has_whistle(tab)
  }

  skip_to(tab, 8)
  tab.click("The whistle, as Myrtle sings it")
  expect text_of(tab, ".who, .what")
    == "Myrtle, year 5 | heard from the visitor | The visitor, year 4 | the whistle"
  tab.press("escape")
  for day in 7..=37 { expect_songs_of(tab, day, 7) }
  tab.reload()
  for day in [7, 12, 23, 37] { expect_songs_of(tab, day, 7) }
}

test "taking it back stays on the day, keeps the days told, and leaves the seed" with test_tabs {
  set_time_limit(120s)
  tab = open_paused(whistle_code: "7-{usual_tune}")
  for day in [37, 36] { skip_to(tab, day) }
  press(tab, "Whistle")
  press(tab, "Take it back")
  expect tab.address() == "/?seed=7" and not has_whistle(tab)
  expect text_of(tab, "h2, .years span") == "Summer, year 33 | Year 1 | 34"
  for day in [0, 7, 8, 23, 37] { expect_songs_of(tab, day, none) }
  press(tab, "Whistle")
  expect beats_shown(tab) == all_rests and not tab.is_visible("Take it back")
}

test "whistling puts a chance seed in the address, with no new step for Back" with test_tabs {
  set_time_limit(120s)
  tab = open_paused(seed: 3)
  tab.visit("/?whistle=nonsense")
  skip_to(tab, 33)
  jackhammer = tones_at(tab, elders_jackhammer, 19)
  press(tab, "Whistle")
  make_tune(tab, "111000000000")
  press(tab, "Whistle it")
  expect tab.address().starts_with("/?seed=")
    and tab.address().ends_with("&whistle=33-111000000000")
  skip_to(tab, 0)
  expect text_of(tab, ".aside") == ""
  tab.reload()
  wait(1s)
  expect tones_at(tab, elders_jackhammer, 19) == jackhammer and whistle_at(tab) == "111000000000"
  tab.back()
  expect tab.address() == "/?seed=3"
}

test "a day past 999 takes no whistle, and says why, but the old one can be taken back"
    with test_tabs {
  set_time_limit(120s)
  why = "It’s too late to whistle. The birds take no new tune after year 996."
  tab = open_paused(whistle_code: "998-{usual_tune}")
  skip_to(tab, 999)
  expect tab.attribute("Whistle", "data-tip") is none
  press(tab, "Whistle")
  press(tab, "Whistle it")
  skip_to(tab, 1000)
  expect tab.attribute("Whistle", "data-tip") == why
  press(tab, "Whistle")
  press(tab, "Whistle it")
  expect text_of(tab, ".aside") == why and tab.address() == "/?seed=7&whistle=999-{usual_tune}"
  press(tab, "Take it back")
  expect tab.value("Years") == "1000" and tab.address() == "/?seed=7"
}
