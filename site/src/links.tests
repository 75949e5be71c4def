// What a friend sees on opening a shared address, even one that was damaged on the way.
import random { Rng }
import test_tabs { wait }
import ./helpers {
  count_violet, has_whistle, open_paused, press, tones_at, ribbon_at, skip_to, song_titles, text_of,
  whistle_at,
}
import ./places { crews_truck, elders_jackhammer }
import ./rules/stories { told_through, usual_tune }

with test_tabs

const unread = "The whistle in this address couldn’t be read."
const unread_seed = "The seed in this address couldn’t be read."
const both_unread = "The seed and the whistle in this address couldn’t be read."

test "a seed tells the same story whatever else is in the address" {
  set_time_limit(120s)
  tab = open_paused()
  addresses: List<Text> = ["/?seed=7", "/?from=mail&seed=7", "/?seed=7&from=mail", "/?seed=7#top"]
  for address in addresses {
    tab.visit(address)
    skip_to(tab, 13)
    expect ribbon_at(tab, elders_jackhammer) == "OOO.bO.ggO..g.g.gOg"
  }
}

test "whistling, or taking it back, drops all else that was in the address" {
  set_time_limit(120s)
  (button, address) =
    each(("Whistle it", "/?seed=7&whistle=5-{usual_tune}"), ("Take it back", "/?seed=7"))

  tab = open_paused()
  tab.visit("/?from=mail&seed=7&whistle=5-{usual_tune}#top")
  press(tab, "Whistle")
  press(tab, button)
  expect tab.address() == address
}

test "the last day that takes a whistle opens too" {
  set_time_limit(120s)
  tab = open_paused(whistle_code: "999-{usual_tune}")
  expect tab.value("Years") == "999" and text_of(tab, ".years span") == "Year 1 | 1026"
  expect whistle_at(tab) == usual_tune
  skip_to(tab, 1029)
  expect count_violet(whistle_at(tab)) == 1
}

test "a whistle that can't be read leaves the usual story, and the page says so" {
  set_time_limit(240s)
  tab = open_paused()
  opening =
    (song_titles(tab), ribbon_at(tab, crews_truck), text_of(tab, "h2, .caption, .years span"))
  expect not tab.is_visible(unread)
  codes: List<Text> = [
    "5-100000000002", "5-1032", "5-103200312014", "-1-103200312010", "1000-103200312010", "",
  ]

  for code in codes {
    tab.visit("/?seed=7&whistle={code}")
    expect tab.is_visible(unread)
    expect (
      song_titles(tab),
      ribbon_at(tab, crews_truck),
      text_of(tab, "h2, .caption, .years span"),
    ) == opening
    for day in [5, 33] {
      skip_to(tab, day)
      expect not has_whistle(tab) and not tab.is_visible(unread)
    }
  }
}

test "a seed that can't be read keeps its whistle, and the page says so until it's whistled again" {
  set_time_limit(120s)
  tab = open_paused()
  tab.visit("/?seed=7x&whistle=30-{usual_tune}")
  wait(1s)
  expect text_of(tab, "h2, .aside") == "Winter, year 27 | {unread_seed}"
  expect whistle_at(tab) == usual_tune
  skip_to(tab, 31)
  expect text_of(tab, "h2, .aside") == "Spring, year 28 | {unread_seed}"
  skip_to(tab, 32)
  expect text_of(tab, "h2") == "Summer, year 29" and not tab.is_visible(unread_seed)
  skip_to(tab, 30)
  expect tab.is_visible(unread_seed) and tab.address() == "/?seed=7x&whistle=30-{usual_tune}"

  jackhammer = tones_at(tab, elders_jackhammer, 19)
  press(tab, "Whistle")
  press(tab, each("Whistle it", "Take it back"))
  for day in [0, 31, 30] {
    skip_to(tab, day)
    expect not text_of(tab, ".aside").contains("address")
  }

  tab.reload()
  skip_to(tab, 30)
  expect tones_at(tab, elders_jackhammer, 19) == jackhammer
    and not text_of(tab, ".aside").contains("address")
}

test "with no whistle, the page says what it couldn't read on the crew's two days" {
  set_time_limit(240s)
  tab = open_paused()
  notices: List<(Text, Text)> = [
    ("?seed=7.", unread_seed),
    ("?seed=", unread_seed),
    ("?seed=7x&whistle=bad", both_unread),
    ("?seed=7&whistle=bad", unread),
    ("?seed=-1", ""),
    ("", ""),
  ]

  for (query, notice) in notices {
    tab.visit("/{query}")
    expect text_of(tab, ".aside") == notice
    skip_to(tab, 1)
    expect text_of(tab, ".aside") == notice
    skip_to(tab, 2)
    expect text_of(tab, "h2") == "Winter, year 1" and not text_of(tab, ".aside").contains("address")
  }
}

type Part = missing | whole | damaged

table notice_for(seed: Part, whistle: Part) -> Str? {
  :damaged | :damaged => both_unread
  :damaged | _        => unread_seed
  _        | :damaged => unread
  _        | _        => none
}

// A link may be cut short, run on into a sentence, or have anything put in it.
fn damage(code: Str, edit rng: Rng) -> Text {
  scraps: List<Text> = [".", ")", "x", "%20", "%", "%ff", "%E2%80%A6", "e3", "?"]
  scrap = rng.choice(scraps) else panic("there are scraps")
  at = rng.between(0, code.size)
  match rng.below(4) {
    0 => ""
    1 => "{code}{"9".repeat(20)}"
    else => "{code[..at]}{scrap}{code[at..]}"
  }
}

fn parameter(name: Str, code: Str, part: Part, edit rng: Rng) -> Text? {
  match part {
    :missing => none
    :whole => "{name}={code}"
    :damaged => "{name}={damage(code, edit rng)}"
  }
}

test "any address tells the story that it was sent with, or says which part it couldn't read" {
  set_time_limit(240s)
  seed_part = each(Part.missing, Part.whole, Part.damaged)
  var rng = random.new(Int(seed_part))
  tab = open_paused()
  for whistle_part in Part.all.flat_map(part => [part, part]) {
    (seed, day) = (rng.between(-999_999, 999_999), rng.between(1, 40))
    parameters = [
      parameter("seed", "{seed}", seed_part, edit rng),
      parameter("whistle", "{day}-{usual_tune}", whistle_part, edit rng),
    ]

    address = "/?{parameters.filter_map(it => it).join("&")}&from=mail"
    tab.visit(address)
    opening = if whistle_part == :whole { day } else { 0 }
    expect tab.value("Years") == "{opening}"
    for shown in max(opening - 1, 0)..=opening + 2 {
      skip_to(tab, shown)
      notice = if 0 <= shown - opening <= 1 { notice_for(seed_part, whistle_part) } else { none }
      line = text_of(tab, ".aside")
      expect if notice is some(words) { line == words } else { not line.contains("address") }
    }

    expect tab.address() == address
    if seed_part != :whole { continue }
    skip_to(tab, 33)
    sung = told_through(33, seed: seed).tellings
        .first_where(sung => { sung.day == 33 and sung.song.sound == :jackhammer })
      else panic("he didn't sing it")
    expect tones_at(tab, elders_jackhammer, 19) == sung.song.tiles
  }
}
