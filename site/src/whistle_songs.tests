// What the page shows as the birds learn a visitor's whistle, and hand it down.
import test_tabs { css, wait }
import ./helpers { count_violet, open_paused, skip_to, song_titles, text_of, whistle_at }
import ./places { elders_whistle }
import ./rules/stories { usual_tune }

with test_tabs

test "the day after, Wattle gives the tune back, and Myrtle copies him" {
  set_time_limit(120s)
  tab = open_paused(whistle_code: "5-{usual_tune}")
  expect text_of(tab, ".caption, .aside").starts_with("A visitor has come to whistle a tune.")
  skip_to(tab, 6)
  expect text_of(tab, "h2") == "Winter, year 3"
  titles = song_titles(tab)
  expect titles.filter(title => title.contains("Wattle"))[6..]
    == ["The whistle, as Wattle sings it"]
  expect titles.filter(title => title.contains("Myrtle"))[2..]
    == ["The whistle, as Myrtle sings it"]
  expect whistle_at(tab) == usual_tune

  tab.click("The whistle, as Wattle sings it")
  wait(1s)
  rows = "Wattle, year 3 | heard from the visitor | The visitor, year 2 | the whistle"
  expect text_of(tab, ".who, .what") == rows
  expect text_of(tab, ".aside") == "1 retelling, 1 bird and 0 swaps away from the whistle."
  expect [0, 3].map(down => whistle_at(tab, first: elders_whistle.moved(0, down)))
    == [usual_tune, usual_tune]
  tab.press("escape")
  tab.click("The whistle, as Myrtle sings it")
  expect text_of(tab, ".who, .what") == "Myrtle, year 3 | learned from Wattle | {rows}"
}

test "thirty years on one violet tile is left, and the jackhammer is as it would have been" {
  set_time_limit(120s)
  tab = open_paused(whistle_code: "5-{usual_tune}")
  expect text_of(tab, ".years span") == "Year 1 | 32"
  skip_to(tab, 10)
  expect tab.is_visible("The whistle, as Myrtle sings it") and count_violet(whistle_at(tab)) >= 4
  skip_to(tab, 35)
  expect text_of(tab, "h2") == "Spring, year 32"
    and tab.is_visible("The whistle, as Banksia sings it")
  worn = whistle_at(tab)
  expect count_violet(worn) == 1 and worn.bytes.count(tile => tile == '~') == 6
  expect worn.bytes.map(tile => tile == '0') == usual_tune.bytes.map(tile => tile == '0')
  skip_to(tab, 33)
  tab.click("The jackhammer, as Banksia sings it")
  expect text_of(tab, ".aside") == "53 retellings, 6 birds and 15 swaps away from the machine."
}

test "a bird who comes after the visitor learns the whistle from his elder" {
  set_time_limit(120s)
  tab = open_paused(whistle_code: "9-111111111111")
  expect text_of(tab, "h2") == "Autumn, year 6" and tab.count(css(".song")) == 5
  expect whistle_at(tab) == "111111111111"
  skip_to(tab, 10)
  expect song_titles(tab)[8..]
    == ["The whistle, as Myrtle sings it", "The reversing truck, as Bracken sings it"]
  expect song_titles(tab).count(title => title.contains("Bracken")) == 1
  skip_to(tab, 11)
  tab.click("The whistle, as Bracken sings it")
  singers = tab.texts(css(".who"))
  expect singers[0] == "Bracken, year 8" and singers[1].starts_with("Myrtle")
  tab.press("escape")
  skip_to(tab, 39)
  expect text_of(tab, "h2") == "Spring, year 36" and count_violet(whistle_at(tab)) == 1
}

test "a whistle on the first day is sung before the crew starts work, with all of its rests" {
  set_time_limit(120s)
  tab = open_paused(whistle_code: "0-000010203000")
  expect song_titles(tab).last() == "The whistle itself"
  expect text_of(tab, ".years span") == "Year 1 | 31"
  skip_to(tab, 1)
  expect song_titles(tab)[4..] == [
    "The whistle, as Wattle sings it",
    "The jackhammer itself",
    "The reversing truck itself",
    "The chainsaw itself",
  ]
  expect whistle_at(tab) == "000010203000"
}
