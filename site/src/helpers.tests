// Steps that the page tests share.
import shading { Vec2, rgb }
import test_tabs { BrowserTab, TestColor, becomes_true, css, open_blank_tab, wait }
import ./audio/speaker { Speaker }
import ./mosaic/grid { Cell }
import ./mosaic/wall
import ./places { elders_whistle }
import ./rules/song { Tone }
import ./rules/stories { usual_seed }
import ./scene/fixtures { tone_shown_by }

pub data Mute {}

pub Mute is Speaker {
  fn wake(self) {}
  fn play(self, _tiles: List<Tone>) {}
  fn hush(self) {}
}

// The page opens paused for someone who asks for less motion, which saves a test many frames.
pub fn open_paused(
  width: Int = 1280,
  height: Int = 800,
  seed: Int = usual_seed,
  has_touch_screen: Bool = false,
  whistle_code: Str? = none,
) -> BrowserTab {
  tab = open_blank_tab()
  tab.resize(width, height)
  if has_touch_screen { tab.add_touch_screen() }
  tab.set_reduced_motion(true)
  tab.set_frame_rate(2)
  tab.visit(
    if whistle_code is some(code) { "/?seed={seed}&whistle={code}" } else { "/?seed={seed}" }
  )
  tab
}

pub fn skip_to(tab: BrowserTab, day: Int) {
  tab.type("Years", "{day}")
  wait(1s)
}

// Plays from the noon before, until so many seconds into a day. They pass in halves.
pub fn play_until(tab: BrowserTab, day: Int, seconds: F32) {
  skip_to(tab, day - 1)
  tab.click("Play")
  expect becomes_true(20s, () => tab.value("Years") == "{day}")
  wait(500ms * (seconds * 2).to_int_clamped())
}

pub fn text_of(tab: BrowserTab, selector: Str) -> Text { tab.texts(css(selector)).join(" | ") }

// The titles of the songs that can be touched, in the order that they sounded.
pub fn song_titles(tab: BrowserTab) -> List<Text> {
  List.filled_by(tab.count(css(".song")), i => tab.name_of(css(".song:nth-of-type({i + 1})")))
}

pub fn colors_at(tab: BrowserTab, places: [Vec2]) -> List<TestColor> {
  scale = tab.bounding_box(css("canvas")).width / F64(wall.width)
  places.map(at => tab.color_at(css("canvas"), F64(at.x) * scale, F64(at.y) * scale))
}

// The colors on the canvas of `count` cells in a row.
pub fn colors_from(tab: BrowserTab, first: Cell, count: Int) -> List<TestColor> {
  colors_at(tab, List.filled_by(count, i => first.moved(i, 0).center()))
}

// Unlike `ribbon_at`, this tells the creek's three tiles apart, and the rain's two.
pub fn tones_at(tab: BrowserTab, first: Cell, count: Int) -> List<Tone> {
  colors_from(tab, first, count).map(seen => {
    tone_shown_by(rgb(F32(seen.r), F32(seen.g), F32(seen.b)) / 255) else panic(
      "no one tone is colored {seen.r} {seen.g} {seen.b}, as a tile in row {first.row} is"
    )
  })
}

// The whistle that's on the canvas for the visitor or the bird on the mound, written as in an
// address, with a ~ for a tile from the creek or the rain.
pub fn whistle_at(tab: BrowserTab, first: Cell = elders_whistle) -> Text {
  tones_at(tab, first, 12).map(digit).join("")
}

table digit(tone: Tone) -> Text {
  :rest   => "0"
  :low    => "1"
  :middle => "2"
  :high   => "3"
  :pool or :ripple or :spray or :drop or :drizzle => "~"
  else    => "?"
}

// The beats that are showing, written as in an address. It goes by their names.
pub fn beats_shown(tab: BrowserTab) -> Text {
  names = List.filled_by(12, i => tab.name_of(css(".beat:nth-child({i + 1})")))
  List
    .filled_by(12, i => {
      notes = ["rest", "low", "middle", "high"].map(note => "Beat {i + 1}, {note}")
      "{notes.find(names[i]) else panic("a beat is named {names[i]}")}"
    })
    .join("")
}

// Presses each beat until it has the tune's note.
pub fn make_tune(tab: BrowserTab, tune: Str) {
  for i, shown in beats_shown(tab).bytes {
    for _ in 0..(Int(tune[i]) - Int(shown)).floor_mod(4) {
      tab.click(css(".beat:nth-child({i + 1})"))
    }
  }
}

// The wait keeps the next press from counting as half of a double click, and lets the wall change.
pub fn press(tab: BrowserTab, button: Str) {
  tab.click(button)
  wait(1s)
}

pub fn count_violet(tiles: Str) -> Int { tiles.bytes.count(tile => tile is '1'..='3') }

pub fn has_whistle(tab: BrowserTab) -> Bool {
  song_titles(tab).any(title => title.contains("whistle"))
}

// Reads a ribbon off the canvas as Orange, White, Red, green and blue, with a dot for a dark tile.
pub fn ribbon_at(tab: BrowserTab, first: Cell) -> Text {
  colors_from(tab, first, 19).map(letter).join("")
}

fn letter(color: TestColor) -> Text {
  TestColor { r, g, b, .. } = color
  if max(r, max(g, b)) < 70 { return "." }
  if min(r, min(g, b)) > 205 { return "W" }
  if r > 190 and r > g {
    return if g > b { "O" } else { "R" }
  }

  if b > 200 and b > g { return "b" }
  if g > 125 and g > r + 40 and g > b + 40 { "g" } else { "?" }
}
