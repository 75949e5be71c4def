import random
import shading { vec2 }
import test_tabs { BoundingBox, BrowserTab, becomes_true, css, role, wait }
import ./helpers { open_paused, play_until, ribbon_at, skip_to, text_of, tones_at }
import ./places { elders_jackhammer, stacked_at }
import ./rules/song { Tone }
import ./rules/stories { told_through, usual_tune }
import ./scene/fixtures { line_of, moment_of, noon_of, seen_in_flight }

with test_tabs

// `x` and `y` are pixels from the wall's top left corner.
fn touch(tab: BrowserTab, x: F64, y: F64) {
  tab.point_at(css(".wall"), x, y)
  tab.pointer_down()
  tab.pointer_up()
  wait(1s)
}

// Touches the wall where the morning's first song hangs.
fn touch_first_song(tab: BrowserTab) {
  box = tab.bounding_box(css(".wall"))
  touch(tab, box.width * 0.5, box.height * 0.575)
}

fn touch_cell(tab: BrowserTab, cell: Cell) {
  at = cell.center() * (F32(tab.bounding_box(css(".wall")).width) / wall.width)
  touch(tab, F64(at.x), F64(at.y))
}

fn first_songs_line(day: Int) -> List<List<Tone>> {
  told = told_through(day)
  id = told.tellings.find_where(sung => sung.day == day and sung.retelling is not none)
    else panic("nobody sang")
  line_of(told, id)
}

// Reads the tiles that are level with each label, as a visitor would.
fn rows_beside(tab: BrowserTab, selector: Str) -> List<List<Tone>> {
  canvas = tab.bounding_box(css("canvas"))
  tab.bounding_boxes(css(selector)).map(box => {
    inner_end = (canvas.x + canvas.width / 2.0).clamp(box.x, box.x + box.width)
    at = vec2(F32(inner_end - canvas.x), F32(box.y + box.height / 2.0 - canvas.y))
    tones_at(tab, stacked_at(grid.cell_at(at * (wall.width / F32(canvas.width))).row), 19)
  })
}

test "in year thirty, each of the jackhammer's ancestors is on the canvas, between its labels" {
  set_time_limit(120s)
  tab = open_paused()
  skip_to(tab, 33)
  touch_first_song(tab)
  line = first_songs_line(33)
  expect line.size > 20
  expect rows_beside(tab, ".who") == line
  expect rows_beside(tab, ".what") == line
}

test "touching either end of any song opens its own ancestors" {
  set_time_limit(240s)

  // Between them these days use every lane, with the machines, a young bird and the rain.
  day = each(1, 6, 10)
  tab = open_paused()
  skip_to(tab, day)
  for sung in noon_of(day).ribbons {
    line = line_of(told_through(day), sung.id)
    for beat in [0, sung.telling.song.tiles.size - 1] {
      touch_cell(tab, sung.lane.moved(beat, 0))
      expect text_of(tab, ".caption") == labels.title(sung.telling)
      if sung.telling.song.sound.is_machine { expect rows_beside(tab, ".who") == line }
      tab.press("escape")
    }
  }
}

test "a touched song has its ancestors beneath it, a tile apart, back to the machine" {
  set_time_limit(120s)
  tab = open_paused()
  skip_to(tab, 9)
  song = ribbon_at(tab, elders_jackhammer)
  touch_first_song(tab)
  expect text_of(tab, ".caption") == "The jackhammer, as Myrtle sings it"

  // Wattle sang it 3 + 1 + 1 + 1 + 3 + 1 times from day 2 to 7, and Myrtle on days 7, 8 and 9.
  swaps = song.bytes.count(tile => tile is 'g' | 'b')
  expect text_of(tab, ".aside") == "13 retellings, 2 birds and {swaps} swaps away from the machine."

  changes = tab.texts(css(".what"))
  expect changes[changes.size - 2] == "heard on the road · sung 2 times"
  rows =
    List.filled_by(changes.size, i => ribbon_at(tab, stacked_at(elders_jackhammer.row + 3 * i)))
  expect rows[0] == song and rows.last() == "OOO.OO.OOO..O.O.OOO"
  expect changes.last() == "the jackhammer"
  for i in 1..rows.size {
    var new_tiles = ""
    for beat, tile in rows[i - 1].bytes {
      if tile != rows[i][beat] { new_tiles.push(tile) }
    }

    change = changes[i - 1]
    expect new_tiles
      == (if change.contains("creek") { "g" } else if change.contains("rain") { "b" } else { "" })
  }
}

test "only a song that has begun can be touched, and a machine has no ancestors" {
  set_time_limit(120s)
  tab = open_paused()
  expect tab.count(css(".song")) == 3
  tab.click("The jackhammer itself")
  expect tab.texts(css(".who")) == ["The crew, year 1"]
  expect text_of(tab, ".aside") == "It has no ancestors. This is where a song begins."
  tab.press("escape")
  expect tab.is_focused(role(:button, "The jackhammer itself")) and tab.is_visible("Play")
}

test "the slider reads out its date, and the rain's stack is the gully's one row" {
  set_time_limit(120s)
  tab = open_paused()
  skip_to(tab, 10)
  expect tab.attribute("Years", "aria-valuetext") == "Winter, year 7"
  tab.click("The rain itself")
  expect text_of(tab, ".who, .what") == "The gully, year 7 | the rain"
  expect text_of(tab, ".aside") == "It has no ancestors. This is where a song begins."
  expect text_of(tab, "footer button") == "Hear it | Back to the gully"
}

test "the story waits for the ancestors, and a double click leaves them open" {
  set_time_limit(120s)
  tab = open_paused()
  skip_to(tab, 3)
  tab.click("Hurry")
  tab.double_click("The chainsaw, as Wattle sings it")
  wait(10s)
  expect tab.is_visible("Back to the gully") and text_of(tab, "h2") == "Spring, year 1"
  tab.click(css(".backdrop"))
  wait(3s)
  expect not tab.is_visible("Back to the gully") and text_of(tab, "h2") == "Summer, year 1"
}

test "a very long line is folded, and still ends at the machine" {
  set_time_limit(180s)
  tab = open_paused()
  skip_to(tab, 33)
  tab.click("Hurry")
  wait(70s)
  tab.click("Pause")
  skip_to(tab, 47)
  touch_first_song(tab)
  first_page = tab.texts(css(".who"))
  expect first_page.size == 24 and first_page.last() == "The crew, year 1"
  line = first_songs_line(47)
  expect rows_beside(tab, ".who") == line[..23] + line[line.size - 1..]
  expect text_of(tab, ".fold") == "{line.size - 24} earlier versions…"
  tab.click(css(".fold"))
  wait(1s)
  expect rows_beside(tab, ".who") == line[..1] + line[23..]
  second_page = tab.texts(css(".who"))
  expect second_page[0] == first_page[0]
  expect second_page[second_page.size - 2..] == ["Wattle, year 1", "The crew, year 1"]
  tab.click("22 later versions…")
  expect tab.texts(css(".who")) == first_page

  // The next song to be touched starts at its first page.
  tab.click(css(".fold"))
  tab.click("Back to the gully")
  touch_first_song(tab)
  expect tab.texts(css(".who")) == first_page
}

test "when the birds' names come round again, a second Wattle has the jackhammer's whole line" {
  set_time_limit(120s)
  tab = open_paused(whistle_code: "40-{usual_tune}")
  skip_to(tab, 56)
  expect text_of(tab, "h2, .caption")
    == "Summer, year 53 | Sedge is gone. Wattle 2 takes the mound, and has never heard a machine."
  tab.click("The jackhammer, as Wattle 2 sings it")
  expect text_of(tab, ".aside") == "92 retellings, 10 birds and 24 swaps away from the machine."
  expect tab.count(css(".who")) == 24 and text_of(tab, ".fold") == "9 earlier versions…"
  expect tab.texts(css(".who"))[0] == "Wattle 2, years 52–53"
}

test "songs that have faded into the night can't be touched" {
  set_time_limit(120s)
  tab = open_paused()
  skip_to(tab, 1)
  expect tab.count(css(".song")) == 7
  tab.click("Play")
  expect becomes_true(13s, () => tab.count(css(".song")) == 0)
  expect tab.value("Years") == "1"
}

test "at the opening, a white tile near the truck opens its song, and the sun opens nothing" {
  set_time_limit(120s)
  tab = open_paused(width: 1440, height: 900)
  touch(tab, 1085.0, 243.0)
  expect text_of(tab, ".caption") == "The reversing truck itself"
  tab.click("Back to the gully")
  touch_cell(tab, grid.cell_at(vec2(1275, 92)))
  expect not tab.is_visible("Back to the gully")
}

fn is_clear_of_buttons(tab: BrowserTab, cell: Cell) -> Bool {
  box = tab.bounding_box(css(".wall"))
  at = cell.center() * (F32(box.width) / wall.width) - 1
  spot = BoundingBox { x: box.x + F64(at.x), y: box.y + F64(at.y), width: 2.0, height: 2.0 }
  not tab.bounding_boxes(css(".song")).any(button => button.overlaps(spot))
}

test "whenever a morning is paused, any tile in flight opens the song that it's from" {
  set_time_limit(240s)

  // These have the machines, both birds, and tiles from the creek and the rain.
  day = each(1, 10)
  tab = open_paused()
  var rng = random.new(day), touches = 0
  for earliest in [3, 6, 9] {
    moment = moment_of(day, F32(earliest) + F32(rng.below(6)) / 2)
    play_until(tab, day, moment.seconds)
    tab.click("Pause")
    wait(1s)

    // Where two share a cell, this keeps the later.
    for cell, id in Map.of(seen_in_flight(moment).sorted_by(tile => tile.1), tile => tile) {
      if not is_clear_of_buttons(tab, cell) { continue }
      touch_cell(tab, cell)
      expect text_of(tab, ".caption") == labels.title(told_through(day).tellings[id])
      tab.press("escape")
      expect tab.is_focused(css("#song-{id}"))
      touches += 1
    }
  }

  expect touches > 10
}

test "a tile that's flying past another song's resting place leaves the touch to that song" {
  set_time_limit(120s)
  moment = moment_of(6, 10.5)
  first = moment.ribbons[1]
  (cell, _) = seen_in_flight(moment).first_where(tile => {
    tile.1 != first.id and 33 <= tile.0.row <= 35 and 52 <= tile.0.column <= 68
  }) else panic("no tile is passing")

  tab = open_paused()
  play_until(tab, 6, moment.seconds)
  tab.click("Pause")
  touch_cell(tab, cell)
  tab.press("escape")
  expect tab.is_focused(css("#song-{first.id}"))
}

test "a finger catches the tile that it comes down on, unless it slides the wall" {
  set_time_limit(120s)
  tab = open_paused(width: 844, height: 390, has_touch_screen: true)
  wait(1s)
  tab.finger_down(css(".wall"), 601.0, 135.0)
  tab.finger_move(css(".wall"), 540.0, 135.0)
  tab.finger_up()
  wait(1s)
  tab.click("Play")
  tab.finger_down(css(".wall"), 601.0, 135.0)
  wait(1500ms)
  tab.finger_up()
  expect text_of(tab, ".caption") == "The reversing truck itself"
}

test "a double click on a flying tile leaves its song open" {
  set_time_limit(120s)
  tab = open_paused(width: 1440, height: 900)
  tab.point_at(css(".wall"), 1085.0, 243.0)
  tab.double_click(css(".wall"))
  wait(1s)
  expect text_of(tab, ".caption") == "The reversing truck itself"
}

test "Tab stops once for each song, even one that's in flight" {
  set_time_limit(120s)
  tab = open_paused()
  for stop in ["The creek itself", "The jackhammer itself", "The reversing truck itself", "Play"] {
    tab.press("tab")
    expect tab.is_focused(role(:button, stop))
  }
}
