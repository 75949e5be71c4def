// What a small window shows, and what it slides or scrolls into view.
import random { Rng }
import test_tabs { BoundingBox, BrowserTab, css, wait }
import ./helpers { make_tune, open_paused, play_until, press, skip_to, text_of }
import ./labels { title }
import ./mosaic/grid { Cell }
import ./mosaic/shape { Shape }
import ./mosaic/wall
import ./places { elders_whistle }
import ./rules/birds
import ./rules/timetable { Timetable }
import ./rules/stories { told_through, usual_tune, whistle_on }
import ./scene/fixtures { noon_of }
import ./scene/lyrebird { Perch }
import ./scene/ribbon { Ribbon }
import ./scene/stack { Stack }

with test_tabs

fn is_in_window(box: BoundingBox, width: Int, height: Int) -> Bool {
  0.0 <= box.x <= F64(width) - box.width and 0.0 <= box.y <= F64(height) - box.height
}

// The boxes on the wall that its frame or the window cuts off.
fn cut_off(tab: BrowserTab, boxes: [BoundingBox], width: Int, height: Int) -> List<BoundingBox> {
  frame = tab.bounding_box(css(".frame"))
  boxes.filter(box => {
    not (is_in_window(box, width, height) and frame.x <= box.x <= frame.x + frame.width - box.width)
  })
}

// Where these tiles of the wall are in the window.
fn boxes_of(tab: BrowserTab, tiles: [Shape]) -> List<BoundingBox> {
  canvas = tab.bounding_box(css("canvas"))
  scale = F32(canvas.width) / wall.width
  tiles.map(tile => {
    (at, size) = (tile.top_left() * scale, (tile.bottom_right() - tile.top_left()) * scale)
    (x, y) = (canvas.x + F64(at.x), canvas.y + F64(at.y))
    BoundingBox { x, y, width: F64(size.x), height: F64(size.y) }
  })
}

fn tiles_from(first: Cell, count: Int) -> List<Shape> {
  List.filled_by(count, beat => first.moved(beat, 0).shapes(1)[0])
}

fn expect_whole_labels(tab: BrowserTab, shown: Stack, width: Int, height: Int) {
  tiles = boxes_of(tab, shown.rows.flat_map(row => tiles_from(row.cell, shown.beats)))
  for side in [css(".who"), css(".what")] {
    labels = tab.bounding_boxes(side)
    expect cut_off(tab, labels, width, height) == []
    expect labels.filter(label => tiles.any(tile => tile.overlaps(label))) == []

    // A line of 10-pixel type is 12 high, and its letters need 10 to keep clear of the next.
    expect labels.all(label => label.height > 11.9)
    for row in 1..labels.size { expect labels[row].y - labels[row - 1].y >= 10.0 }
  }
}

test "at 360 pixels wide, every label of the jackhammer's last stack is whole" {
  set_time_limit(120s)
  tab = open_paused(width: 360, height: 740)
  skip_to(tab, 33)
  tab.tap("The jackhammer, as Banksia sings it")
  wait(1s)
  sung = noon_of(33).ribbons.first_where(sung => sung.telling.song.sound == :jackhammer)
    else panic("he didn't sing it")
  expect tab.count(css(".who")) == 21 and tab.count(css(".what")) == 21
  expect_whole_labels(tab, Stack(told_through(33), sung, 0), 360, 740)
}

// The narrowest is the hardest, so half of them are.
fn any_upright_window(edit rng: Rng) -> (Int, Int) {
  (if rng.chance(0.5) { 360 } else { rng.between(361, 740) }, rng.between(640, 950))
}

test "through year thirty, any song's labels are whole in any upright window" {
  set_time_limit(240s)
  seed = each(1, 2, 3)
  tab = open_paused(seed: seed)
  told = told_through(33, seed: seed)
  var rng = random.new(seed)
  for day in [rng.between(0, 10), rng.between(11, 21), rng.between(22, 32), 33] {
    sung = rng.choice(ribbon.ribbons_for(told, Timetable(told, day))) else panic("it's silent")
    (width, height) = any_upright_window(edit rng)
    tab.resize(width, height)
    skip_to(tab, day)
    tab.tap(css("#song-{sung.id}"))
    wait(1s)
    expect_whole_labels(tab, Stack(told, sung, 0), width, height)
    tab.press("escape")
  }
}

fn tiles_of(sung: Ribbon) -> List<Shape> { tiles_from(sung.lane, sung.telling.song.tiles.size) }

// All of him that's above the middle of his neck.
fn head_on(perch: Perch) -> List<Shape> {
  perch.bird().map(piece => piece.shape).filter(tile => tile.center().y < perch.y - 70 * perch.size)
}

fn expect_in_sight(tab: BrowserTab, tiles: [Shape], width: Int, height: Int) {
  expect cut_off(tab, boxes_of(tab, tiles), width, height) == []
}

fn bird_songs(day: Int) -> List<Ribbon> {
  noon_of(day).ribbons.filter(sung => sung.telling.retelling is not none)
}

fn expect_song_and_singer(tab: BrowserTab, sung: Ribbon, width: Int, height: Int) {
  is_elder = sung.telling.retelling?.bird == birds.elder(sung.telling.day)
  head = head_on(if is_elder { :mound } else { :log })
  expect_in_sight(tab, tiles_of(sung) + head, width, height)
  expect tab.bounding_box(css("#song-{sung.id}")).height >= 24.0
}

// Plays a day from before dawn, and looks at each bird's song just before and after its last tile
// lands, which is two and a half seconds after it begins.
fn watch_morning(tab: BrowserTab, day: Int, width: Int, height: Int) {
  play_until(tab, day, 0)
  songs = bird_songs(day)
  var seconds: F32 = 0, places = List<F64>()
  while tab.value("Years") == "{day}" {
    for sung in songs.filter(sung => 2 <= seconds - sung.start <= 3) {
      expect_song_and_singer(tab, sung, width, height)
    }

    place = tab.bounding_box(css("canvas")).x
    if places.last() != place { places.push(place) }
    wait(500ms)
    seconds += 0.5
  }

  // Coming to the first of these places may have been a slide too.
  expect places.size <= 2 and songs.all(sung => sung.start + 3 < seconds)
  tab.click("Pause")
}

test "on a small phone, the opening shows Wattle's head and the jackhammer" {
  set_time_limit(120s)
  tab = open_paused(width: 360, height: 740)
  wait(1s)
  expect_in_sight(tab, head_on(:mound) + tiles_of(noon_of(0).ribbons[1]), 360, 740)
}

test "on an upright phone, Wattle is seen to sing in the winter of year 3, and Myrtle to learn" {
  set_time_limit(120s)
  (width, height) = each((360, 740), (390, 800))
  tab = open_paused(width: width, height: height)
  songs = bird_songs(6)
  expect songs.filter_map(sung => sung.telling.retelling?.bird) == [0, 0, 0, 0, 0, 0, 1, 1]
  skip_to(tab, 6)
  expect_song_and_singer(tab, songs[7], width, height)
  watch_morning(tab, 6, width, height)
}

test "on a phone, Lichen's first try is wholly in sight with his head, and can be touched" {
  set_time_limit(120s)
  (width, height) = each((360, 740), (844, 390))
  tab = open_paused(width: width, height: height, has_touch_screen: true)
  skip_to(tab, 22)
  expect text_of(tab, "h2") == "Winter, year 19" and tab.count(css(".song")) == 8
  sung = noon_of(22).ribbons.last() else panic("the day is silent")
  expect_song_and_singer(tab, sung, width, height)
  tab.tap(css("#song-{sung.id}"))
  wait(1s)
  expect text_of(tab, ".caption") == "The reversing truck, as Lichen sings it"
  expect text_of(tab, ".aside") == "24 retellings, 5 birds and 4 swaps away from the machine."
  expect_whole_labels(tab, Stack(told_through(22), sung, 0), width, height)
}

// The seasons come round in four days and the birds in six, so these are all the kinds of day.
const last_new_kind_of_day = 13

test "the slider lands on any day's last song and its singer, wherever the wall was left" {
  set_time_limit(240s)
  tab = open_paused()
  var rng = random.new(1)
  for day in 1..=last_new_kind_of_day {
    (width, height) = any_upright_window(edit rng)
    tab.resize(width, height)
    wait(500ms)
    tab.scroll_by(css(".frame"), F64(rng.between(-300, 300)), 0.0)
    skip_to(tab, day)
    expect_song_and_singer(tab, bird_songs(day).last() else panic("nobody sang"), width, height)

    // On the crew's last day, the machines come after the bird.
    last = noon_of(day).ribbons.last() else panic("the day is silent")
    expect_in_sight(tab, tiles_of(last), width, height)
  }
}

test "as any day plays, each bird's song comes to rest in sight, with his head" {
  set_time_limit(240s)

  // These have the crew, a winter alone, a first try, and a summer with a young bird.
  day = each(1, 2, 10, 12)
  var rng = random.new(day)
  (width, height) = any_upright_window(edit rng)
  watch_morning(open_paused(width: width, height: height), day, width, height)
}

// The wall's full height, the words and the controls are all in the window, and none is on another.
fn expect_whole_page(tab: BrowserTab, width: Int, height: Int) {
  parts = tab.bounding_boxes(css(".frame, h2, .when p, .caption, .aside, footer button, input"))
  expect parts.filter(part => not is_in_window(part, width, height)) == []
  expect tab.bounding_box(css("canvas")).height == tab.bounding_box(css(".frame")).height
  for i, part in parts {
    expect parts[..i].filter(other => other.overlaps(part)) == []
  }

  expect not tab.overflows_horizontally(css("html"))
}

test "a phone on its side shows the wall, the caption and the controls together" {
  set_time_limit(120s)
  tab = open_paused(width: 844, height: 390)
  expect_whole_page(tab, 844, 390)
  for control in ["Play", "Years", "Hurry", "Sound"] { expect tab.is_visible(control) }
  skip_to(tab, 33)
  tab.tap("The jackhammer, as Banksia sings it")
  wait(1s)
  expect_whole_page(tab, 844, 390)
  expect tab.is_visible("Back to the gully")
  expect tab.bounding_boxes(css(".who, .what")).count(label => is_in_window(label, 844, 390)) == 42
}

test "any phone on its side shows the whole page, on any day and with any stack open" {
  set_time_limit(240s)

  // A touch screen has larger buttons.
  tab = open_paused(has_touch_screen: each(false, true))
  var rng = random.new(1)
  for _ in 0..12 {
    (day, width, height) = (rng.between(1, 33), rng.between(608, 1000), rng.between(336, 480))
    tab.resize(width, height)
    skip_to(tab, day)
    expect_whole_page(tab, width, height)
    for sung in bird_songs(day) { expect_song_and_singer(tab, sung, width, height) }

    touched = rng.choice(noon_of(day).ribbons) else panic("the day is silent")
    tab.tap(css("#song-{touched.id}"))
    wait(1s)
    expect_whole_page(tab, width, height)
    expect_whole_labels(tab, Stack(told_through(day), touched, 0), width, height)
    tab.press("escape")
  }
}

// The tune's tiles, the beats, the advice and the buttons are all in the window, and apart.
fn expect_whole_composer(tab: BrowserTab, width: Int, height: Int) {
  tiles = tiles_from(elders_whistle, 12)
  expect_in_sight(tab, tiles, width, height)
  parts = tab.bounding_boxes(css(".frame, footer button, .aside"))
  expect parts[1..].filter(part => not is_in_window(part, width, height)) == []
  for i, part in parts {
    expect parts[..i].filter(other => other.overlaps(part)) == []
  }

  beats = tab.bounding_boxes(css(".beat"))
  expect beats.size == 12 and beats.all(beat => beat.width >= 24.0 and beat.height >= 24.0)
  expect not tab.overflows_horizontally(css("html"))
}

test "on a phone, a tune is made without sliding, and the fullest day then has room for it" {
  set_time_limit(240s)
  (width, height) = each((360, 740), (844, 390))
  tab = open_paused(width: width, height: height, has_touch_screen: true)
  skip_to(tab, 5)
  press(tab, "Whistle")
  expect_whole_composer(tab, width, height)
  make_tune(tab, usual_tune)
  expect_whole_composer(tab, width, height)
  press(tab, "Whistle it")
  expect_in_sight(tab, tiles_from(elders_whistle, 12), width, height)

  skip_to(tab, 30)
  expect text_of(tab, "h2") == "Winter, year 27" and tab.bounding_box(css("main")).y == 0.0
  buttons = tab.bounding_boxes(css(".song"))
  expect buttons.size == 12
  for i, button in buttons {
    expect buttons[..i].filter(other => other.overlaps(button)) == []
  }

  told = told_through(30, whistled: whistle_on(5))
  for sung in noon_of(30, whistled: whistle_on(5)).ribbons {
    if sung.telling.retelling is not none { expect_song_and_singer(tab, sung, width, height) }
    tab.tap(css("#song-{sung.id}"))
    wait(1s)
    expect text_of(tab, ".caption") == title(sung.telling)
    expect_whole_labels(tab, Stack(told, sung, 0), width, height)
    tab.press("escape")
    wait(1s)
    expect tab.is_focused(css("#song-{sung.id}"))
  }
}

test "from 360 pixels wide, the tune and all of its buttons show together, even as a phone turns" {
  set_time_limit(240s)

  // This day has the longest advice, and all four buttons.
  tab = open_paused(has_touch_screen: each(false, true), whistle_code: "999-{usual_tune}")
  skip_to(tab, 1000)
  var rng = random.new(1)
  windows = [(360, 560), (608, 336), (360, 640), (568, 320), (705, 481), (640, 360), (961, 620)]
    + List.filled_by(9, _ => (rng.between(360, 1100), rng.between(336, 900)))
  for i, (width, height) in windows {
    tab.resize(width, height)
    wait(500ms)
    if i % 2 == 0 {
      tab.press("escape")
      tab.scroll_by(css(".frame"), F64(rng.between(-300, 300)), 0.0)
      tab.click("Whistle")
    }

    wait(1s)
    expect_whole_composer(tab, width, height)
  }
}

test "the smallest phone on its side has room for the words about a whistle" {
  set_time_limit(120s)
  code = each("7-{usual_tune}", "7-")
  tab = open_paused(width: 608, height: 336, has_touch_screen: true, whistle_code: code)
  expect_whole_page(tab, 608, 336)
  for day in [8, 30] {
    skip_to(tab, day)
    expect_whole_page(tab, 608, 336)
  }
}

test "it fits a phone, and slides a touched song's ancestors into view" {
  set_time_limit(120s)
  tab = open_paused(width: 360, height: 740)
  expect not tab.overflows_horizontally(css("html"))
  tab.resize(390, 800)
  skip_to(tab, 9)
  tab.click("The jackhammer, as Myrtle sings it")
  wait(1s)
  labels = tab.bounding_boxes(css(".who, .what"))
  expect labels.size > 10 and labels.all(box => box.x >= 0.0 and box.x + box.width <= 390.0)
}

test "on a phone that's held sideways, a touched song stays on the screen" {
  set_time_limit(120s)
  tab = open_paused(width: 844, height: 390)
  tab.tap("The jackhammer itself")
  wait(1s)
  expect tab.bounding_box(css(".who")).y >= 0.0
}

test "a touched song stays on the screen when the phone is turned upright" {
  set_time_limit(120s)
  tab = open_paused(width: 844, height: 390)
  tab.tap("The jackhammer itself")
  wait(1s)
  tab.resize(390, 844)
  wait(1s)
  expect tab.bounding_box(css(".what")).x <= 390.0
}

fn any_small_window(edit rng: Rng) -> (Int, Int) { (rng.between(320, 950), rng.between(280, 700)) }

// The touched song is in the window, and so is each ancestor that there's room for beneath it.
fn expect_stack_in_window(tab: BrowserTab, width: Int, height: Int) {
  (lefts, rights) = (tab.bounding_boxes(css(".who")), tab.bounding_boxes(css(".what")))
  margins = 60.0
  for row, left in lefts {
    if left.y - lefts[0].y > F64(height) - margins { break }

    // A row's tiles lie between its two labels.
    expect left.x + left.width >= 0.0 and rights[row].x <= F64(width)
    for label in [left, rights[row]] { expect 0.0 <= label.y <= F64(height) - label.height }
  }
}

test "any song's ancestors come into any window, and stay in it when it changes shape" {
  set_time_limit(240s)
  tab = open_paused()
  var rng = random.new(1)
  for _ in 0..16 {
    day = rng.between(0, 33)
    sung = rng.choice(noon_of(day).ribbons) else panic("the day is silent")
    (width, height) = any_small_window(edit rng)
    tab.resize(width, height)
    skip_to(tab, day)
    tab.tap(css("#song-{sung.id}"))
    wait(1s)
    expect_stack_in_window(tab, width, height)

    (new_width, new_height) = any_small_window(edit rng)
    tab.resize(new_width, new_height)
    wait(1s)
    expect_stack_in_window(tab, new_width, new_height)
    tab.press("escape")
  }
}

test "a visitor can scroll down a stack, even as that hides the phone's address bar" {
  set_time_limit(120s)
  tab = open_paused(width: 844, height: 200)
  skip_to(tab, 33)
  tab.tap("The jackhammer, as Banksia sings it")
  wait(1s)
  tab.scroll_by(css(".backdrop"), 0.0, 150.0)
  tab.resize(844, 250)
  wait(1s)
  rows = tab.bounding_boxes(css(".who"))
  expect rows[0].y < 0.0 and rows[rows.size - 1].y < 200.0
}
