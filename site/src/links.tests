// What a friend sees on opening an address that has a whistle, or that was damaged on the way.
import random { Rng }
import test_tabs { css, wait }
import ./helpers {
  count_violet, has_whistle, open_paused, press, tones_at, ribbon_at, skip_to, song_titles, text_of,
  whistle_at,
}
import ./places { crews_truck, elders_jackhammer, elders_whistle }
import ./rules/stories { told_through, usual_tune }

with test_tabs

const unread = "The whistle in this address couldn’t be read."
const unread_seed = "The seed in this address couldn’t be read."
const both_unread = "The seed and the whistle in this address couldn’t be read."

test "the day after, Wattle gives the tune back, and Myrtle copies him" {
  set_time_limit(120s)
  tab = open_paused(whistle_code: "5-{usual_tune}")
  expect text_of(tab, ".caption, .aside").starts_with("A visitor has come to whistle a tune.")
  skip_to(tab, 6)
  expect text_of(tab, "h2") == "Winter, year 3"
  titles = song_titles(tab)
  expect titles.filter(title => title.contains("Wattle"))[6..]
    == ["The whistle, as Wattle sings it"]
  expect titles.filter(title => title.contains("Myrtle"))[2..]
    == ["The whistle, as Myrtle sings it"]
  expect whistle_at(tab) == usual_tune

  tab.click("The whistle, as Wattle sings it")
  wait(1s)
  rows = "Wattle, year 3 | heard from the visitor | The visitor, year 2 | the whistle"
  expect text_of(tab, ".who, .what") == rows
  expect text_of(tab, ".aside") == "1 retelling, 1 bird and 0 swaps away from the whistle."
  expect [0, 3].map(down => whistle_at(tab, first: elders_whistle.moved(0, down)))
    == [usual_tune, usual_tune]
  tab.press("escape")
  tab.click("The whistle, as Myrtle sings it")
  expect text_of(tab, ".who, .what") == "Myrtle, year 3 | learned from Wattle | {rows}"
}

test "thirty years on one violet tile is left, and the jackhammer is as it would have been" {
  set_time_limit(120s)
  tab = open_paused(whistle_code: "5-{usual_tune}")
  expect text_of(tab, ".years span") == "Year 1 | 32"
  skip_to(tab, 10)
  expect tab.is_visible("The whistle, as Myrtle sings it") and count_violet(whistle_at(tab)) >= 4
  skip_to(tab, 35)
  expect text_of(tab, "h2") == "Spring, year 32"
    and tab.is_visible("The whistle, as Banksia sings it")
  worn = whistle_at(tab)
  expect count_violet(worn) == 1 and worn.bytes.count(tile => tile == '~') == 6
  expect worn.bytes.map(tile => tile == '0') == usual_tune.bytes.map(tile => tile == '0')
  skip_to(tab, 33)
  tab.click("The jackhammer, as Banksia sings it")
  expect text_of(tab, ".aside") == "53 retellings, 6 birds and 15 swaps away from the machine."
}

test "a bird who comes after the visitor learns the whistle from his elder" {
  set_time_limit(120s)
  tab = open_paused(whistle_code: "9-111111111111")
  expect text_of(tab, "h2") == "Autumn, year 6" and tab.count(css(".song")) == 5
  expect whistle_at(tab) == "111111111111"
  skip_to(tab, 10)
  expect song_titles(tab)[8..]
    == ["The whistle, as Myrtle sings it", "The reversing truck, as Bracken sings it"]
  expect song_titles(tab).count(title => title.contains("Bracken")) == 1
  skip_to(tab, 11)
  tab.click("The whistle, as Bracken sings it")
  singers = tab.texts(css(".who"))
  expect singers[0] == "Bracken, year 8" and singers[1].starts_with("Myrtle")
  tab.press("escape")
  skip_to(tab, 39)
  expect text_of(tab, "h2") == "Spring, year 36" and count_violet(whistle_at(tab)) == 1
}

test "a whistle on the first day is sung before the crew starts work, with all of its rests" {
  set_time_limit(120s)
  tab = open_paused(whistle_code: "0-000010203000")
  expect song_titles(tab).last() == "The whistle itself"
  expect text_of(tab, ".years span") == "Year 1 | 31"
  skip_to(tab, 1)
  expect song_titles(tab)[4..] == [
    "The whistle, as Wattle sings it",
    "The jackhammer itself",
    "The reversing truck itself",
    "The chainsaw itself",
  ]
  expect whistle_at(tab) == "000010203000"
}

test "the last day that takes a whistle opens too" {
  set_time_limit(120s)
  tab = open_paused(whistle_code: "999-{usual_tune}")
  expect tab.value("Years") == "999" and text_of(tab, ".years span") == "Year 1 | 1026"
  expect whistle_at(tab) == usual_tune
  skip_to(tab, 1029)
  expect count_violet(whistle_at(tab)) == 1
}

test "a whistle that can't be read leaves the usual story, and the page says so" {
  set_time_limit(240s)
  tab = open_paused()
  opening =
    (song_titles(tab), ribbon_at(tab, crews_truck), text_of(tab, "h2, .caption, .years span"))
  expect not tab.is_visible(unread)
  codes: List<Text> = [
    "5-100000000002", "5-1032", "5-103200312014", "-1-103200312010", "1000-103200312010", "",
  ]

  for code in codes {
    tab.visit("/?seed=7&whistle={code}")
    expect tab.is_visible(unread)
    expect (
      song_titles(tab),
      ribbon_at(tab, crews_truck),
      text_of(tab, "h2, .caption, .years span"),
    ) == opening
    for day in [5, 33] {
      skip_to(tab, day)
      expect not has_whistle(tab) and not tab.is_visible(unread)
    }
  }
}

test "a seed that can't be read keeps its whistle, and the page says so until it's whistled again" {
  set_time_limit(120s)
  tab = open_paused()
  tab.visit("/?seed=7x&whistle=30-{usual_tune}")
  wait(1s)
  expect text_of(tab, "h2, .aside") == "Winter, year 27 | {unread_seed}"
  expect whistle_at(tab) == usual_tune
  skip_to(tab, 31)
  expect text_of(tab, "h2, .aside") == "Spring, year 28 | {unread_seed}"
  skip_to(tab, 32)
  expect text_of(tab, "h2") == "Summer, year 29" and not tab.is_visible(unread_seed)
  skip_to(tab, 30)
  expect tab.is_visible(unread_seed) and tab.address() == "/?seed=7x&whistle=30-{usual_tune}"

  jackhammer = tones_at(tab, elders_jackhammer, 19)
  press(tab, "Whistle")
  press(tab, each("Whistle it", "Take it back"))
  for day in [0, 31, 30] {
    skip_to(tab, day)
    expect not text_of(tab, ".aside").contains("address")
  }

  tab.reload()
  skip_to(tab, 30)
  expect tones_at(tab, elders_jackhammer, 19) == jackhammer
    and not text_of(tab, ".aside").contains("address")
}

test "with no whistle, the page says what it couldn't read on the crew's two days" {
  set_time_limit(240s)
  tab = open_paused()
  notices: List<(Text, Text)> = [
    ("?seed=7.", unread_seed),
    ("?seed=", unread_seed),
    ("?seed=7x&whistle=bad", both_unread),
    ("?seed=7&whistle=bad", unread),
    ("?seed=-1", ""),
    ("", ""),
  ]

  for (query, notice) in notices {
    tab.visit("/{query}")
    expect text_of(tab, ".aside") == notice
    skip_to(tab, 1)
    expect text_of(tab, ".aside") == notice
    skip_to(tab, 2)
    expect text_of(tab, "h2") == "Winter, year 1" and not text_of(tab, ".aside").contains("address")
  }
}

type Part = missing | whole | damaged

table notice_for(seed: Part, whistle: Part) -> Str? {
  :damaged | :damaged => both_unread
  :damaged | _        => unread_seed
  _        | :damaged => unread
  _        | _        => none
}

// A link may be cut short, run on into a sentence, or have anything put in it.
fn damage(code: Str, edit rng: Rng) -> Text {
  scraps: List<Text> = [".", ")", "x", "%20", "%", "%ff", "%E2%80%A6", "e3", "?"]
  scrap = rng.choice(scraps) else panic("there are scraps")
  at = rng.between(0, code.size)
  match rng.below(4) {
    0 => ""
    1 => "{code}{"9".repeat(20)}"
    else => "{code[..at]}{scrap}{code[at..]}"
  }
}

fn parameter(name: Str, code: Str, part: Part, edit rng: Rng) -> Text? {
  match part {
    :missing => none
    :whole => "{name}={code}"
    :damaged => "{name}={damage(code, edit rng)}"
  }
}

test "any address tells the story that it was sent with, or says which part it couldn't read" {
  set_time_limit(240s)
  seed_part = each(Part.missing, Part.whole, Part.damaged)
  var rng = random.new(Int(seed_part))
  tab = open_paused()
  for whistle_part in Part.all.flat_map(part => [part, part]) {
    (seed, day) = (rng.between(-999_999, 999_999), rng.between(1, 40))
    parameters = [
      parameter("seed", "{seed}", seed_part, edit rng),
      parameter("whistle", "{day}-{usual_tune}", whistle_part, edit rng),
    ]

    address = "/?{parameters.filter_map(it => it).join("&")}&from=mail"
    tab.visit(address)
    opening = if whistle_part == :whole { day } else { 0 }
    expect tab.value("Years") == "{opening}"
    for shown in max(opening - 1, 0)..=opening + 2 {
      skip_to(tab, shown)
      notice = if 0 <= shown - opening <= 1 { notice_for(seed_part, whistle_part) } else { none }
      line = text_of(tab, ".aside")
      expect if notice is some(words) { line == words } else { not line.contains("address") }
    }

    expect tab.address() == address
    if seed_part != :whole { continue }
    skip_to(tab, 33)
    sung = told_through(33, seed: seed).tellings
        .first_where(sung => { sung.day == 33 and sung.song.sound == :jackhammer })
      else panic("he didn't sing it")
    expect tones_at(tab, elders_jackhammer, 19) == sung.song.tiles
  }
}
