// What a visitor sees and hears on a young bird's first day.
import test_tabs { becomes_true, css, role, wait }
import ./audio/speaker { Speaker }
import ./helpers { Mute, open_paused, play_until, press, ribbon_at, skip_to, song_titles, text_of }
import ./places { elders_fifth_song, elders_second_song, youngsters_first_song }
import ./rules/stories { usual_tune }
import ./scene/fixtures { noon_of }

with test_tabs

const first_try = "The reversing truck, as Bracken sings it"
const trying = "Bracken, the newcomer, tries the reversing truck."

test "in the winter of year 7, Bracken's only song is Myrtle's truck, and it opens like any other" {
  set_time_limit(120s)
  tab = open_paused()
  skip_to(tab, 10)
  expect text_of(tab, "h2") == "Winter, year 7" and text_of(tab, ".caption") == trying
  titles = song_titles(tab)
  expect titles.size == 9 and titles.last() == first_try
  expect titles.count(title => title.contains("Bracken")) == 1
  expect ribbon_at(tab, youngsters_first_song) == "W..W..W..W..g..W..g"
  expect ribbon_at(tab, elders_fifth_song) == "W..W..W..W..g..W..g"

  press(tab, first_try)
  expect text_of(tab, ".caption") == first_try and tab.count(css(".who")) == 5
  expect tab.texts(css(".who, .what"))[..3]
    == ["Bracken, year 7", "learned from Myrtle", "Myrtle, years 6–7"]
  expect text_of(tab, ".aside") == "11 retellings, 3 birds and 2 swaps away from the machine."
}

test "Tab reaches a first try after the other songs, and Enter opens it" {
  set_time_limit(120s)
  tab = open_paused()
  skip_to(tab, 10)
  press(tab, "The creek itself")
  tab.press("escape")
  for _ in 0..8 { tab.press("tab") }
  expect tab.is_focused(role(:button, first_try))
  tab.press("enter")
  expect text_of(tab, ".caption") == first_try
}

test "the caption changes as Bracken begins, after Myrtle's six songs, and all seven are heard"
    with Speaker = Mute {} {
  set_time_limit(120s)
  tab = open_paused()
  tab.set_frame_rate(3)
  tab.click("Sound")
  play_until(tab, 10, 0)
  for _ in 0..60 {
    if tab.is_visible(first_try) { break }
    expect text_of(tab, ".caption") == "A young bird, Bracken, has come to listen."
    wait(333ms)
  }

  expect text_of(tab, ".caption") == trying
  expect song_titles(tab).count(title => title.contains("Myrtle")) == 6
  wait(10s)
  expect text_of(tab, "h2") == "Winter, year 7" and text_of(tab, ".caption") == trying
  songs = noon_of(10).ribbons.map(sung => sung.telling.song.tiles)
  expect songs.size == 9 and Speaker.play.calls.map(call => call.args.tiles) == songs
}

test "Hurry shows a first try, but doesn't let it sound over Myrtle" with Speaker = Mute {} {
  set_time_limit(120s)
  tab = open_paused()
  skip_to(tab, 9)
  tab.click("Sound")
  tab.click("Hurry")
  expect becomes_true(30s, () => tab.is_visible(first_try))
  wait(1s)
  expect text_of(tab, ".caption") == trying
    and ribbon_at(tab, youngsters_first_song) == "W..W..W..W..g..W..g"

  // These are the creek, the rain, and Myrtle's first and fifth.
  ribbons = noon_of(10).ribbons
  expect Speaker.play.calls.map(call => call.args.tiles)
    == [0, 1, 2, 6].map(i => ribbons[i].telling.song.tiles)
}

test "the later songs are as they were, and no stack has a row for the first try" {
  set_time_limit(120s)
  tab = open_paused()
  skip_to(tab, 11)
  expect text_of(tab, "h2") == "Spring, year 8" and tab.count(css(".song")) == 6
  expect song_titles(tab).filter(title => title.contains("Bracken"))
    == ["The jackhammer, as Bracken sings it", "The chainsaw, as Bracken sings it"]

  skip_to(tab, 13)
  press(tab, "The reversing truck, as Bracken sings it")
  expect text_of(tab, ".aside") == "13 retellings, 3 birds and 3 swaps away from the machine."
  singers = tab.texts(css(".who"))
  expect singers[..2] == ["Bracken, year 10", "Myrtle, years 8–10"]
  expect singers.count(singer => singer.starts_with("Bracken")) == 1
  tab.press("escape")

  skip_to(tab, 33)
  press(tab, "The jackhammer, as Banksia sings it")
  expect text_of(tab, ".aside") == "53 retellings, 6 birds and 15 swaps away from the machine."
}

test "a first try comes after the elder's whistle, and before the visitor's" {
  set_time_limit(120s)
  tab = open_paused(whistle_code: "5-{usual_tune}")
  skip_to(tab, 10)
  expect song_titles(tab)[8..] == ["The whistle, as Myrtle sings it", first_try]
  tab.visit("/?seed=7&whistle=10-{usual_tune}")
  expect song_titles(tab)[8..] == [first_try, "The whistle itself"]
  expect text_of(tab, ".caption") == "A visitor has come to whistle a tune. Myrtle listens."
}

test "Tussock copies the later of Banksia's two trucks" {
  set_time_limit(120s)
  tab = open_paused(whistle_code: "5-{usual_tune}")
  skip_to(tab, 34)
  expect text_of(tab, "h2") == "Winter, year 31"
  (earlier, later) = (ribbon_at(tab, elders_second_song), ribbon_at(tab, elders_fifth_song))
  expect earlier[9] == 'b' and later[9] == 'g' and ribbon_at(tab, youngsters_first_song) == later
  press(tab, "The reversing truck, as Tussock sings it")
  expect text_of(tab, ".aside") == "37 retellings, 7 birds and 7 swaps away from the machine."
}

test "Myrtle comes in summer, when no truck is sung, and only listens" {
  set_time_limit(120s)
  tab = open_paused()
  skip_to(tab, 4)
  expect song_titles(tab).filter(title => not title.contains("itself"))
    == ["The jackhammer, as Wattle sings it", "The chainsaw, as Wattle sings it"]
  expect text_of(tab, ".caption") == "A young bird, Myrtle, has come to listen."
}
