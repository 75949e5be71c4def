import random
import test_tabs { BrowserTab, css, wait }
import ./helpers { open_paused, press, text_of }
import ./rules/stories { usual_tune }

with test_tabs

const whistle_code = "20-{usual_tune}"

// All but the last leave the whistle as it was.
const closers: List<Text> = ["Cancel", "Whistle it", "Back to the gully", "Take it back"]

// A point of the window, and what presses it.
data Spot { x: F64, y: F64, is_touched: Bool }

// `across` and `down` are from 0 to 1.
fn spot_on(
  tab: BrowserTab,
  target: Str,
  is_touched: Bool,
  across: F64 = 0.5,
  down: F64 = 0.5,
) -> Spot {
  box = tab.bounding_box(target)
  Spot { x: box.x + box.width * across, y: box.y + box.height * down, is_touched }
}

// It presses whatever is there by now.
fn Spot.press(self, tab: BrowserTab, held: Duration = 0ms) {
  page = tab.bounding_box(css("body"))
  if @is_touched {
    tab.finger_down(css("body"), @x - page.x, @y - page.y)
    wait(held)
    tab.finger_up()
  } else {
    tab.point_at(css("body"), @x - page.x, @y - page.y)
    tab.pointer_down()
    wait(held)
    tab.pointer_up()
  }
}

fn Spot.press_often(self, tab: BrowserTab, times: Int) {
  for _ in 0..times {
    @press(tab)
    wait(150ms)
  }
}

fn bring_up(tab: BrowserTab, closer: Str) {
  press(tab, if closer == "Back to the gully" { "The whistle itself" } else { "Whistle" })
}

test "a double press on a button that closes the beats or a stack leaves the story where it was" {
  set_time_limit(240s)
  (width, height, is_touched) = each((360, 740, true), (844, 390, true), (820, 1180, false))
  tab = open_paused(
    width: width,
    height: height,
    has_touch_screen: is_touched,
    whistle_code: whistle_code,
  )
  for closer in closers {
    bring_up(tab, closer)
    spot_on(tab, closer, is_touched).press_often(tab, 2)
    wait(1s)
    expect tab.count(css(".beat, .ancestors")) == 0 and text_of(tab, "h2") == "Summer, year 17"
    expect tab.is_visible("Play") and tab.count(css("[aria-pressed=true]")) == 0
    expect tab.address()
      == (if closer == "Take it back" { "/?seed=7" } else { "/?seed=7&whistle={whistle_code}" })
  }
}

test "a second after a double tap the slider works, and every quick tap on a beat counts" {
  set_time_limit(120s)
  tab = open_paused(width: 360, height: 740, has_touch_screen: true, whistle_code: whistle_code)
  press(tab, "Whistle")
  spot_on(tab, "Cancel", true).press_often(tab, 2)
  wait(850ms)
  spot_on(tab, "Years", true, across: 0.99).press(tab)
  expect text_of(tab, "h2") == "Winter, year 47"
  tab.tap("Whistle")
  spot_on(tab, "Beat 2, rest", true).press_often(tab, 3)
  expect tab.is_visible("Beat 2, high")
}

// All that shows, and the focus. It leaves out a tooltip, which comes last, and which Enter hides.
fn state_of(tab: BrowserTab) -> (Text, Text) {
  (tab.screen().cut_text("[Whistle]").0, tab.name_of(css(":focus")))
}

test "in any window, the second half of any double press that closes something does nothing" {
  set_time_limit(240s)
  is_touched = each(true, false)
  var rng = random.new(if is_touched { 1 } else { 2 })
  tab = open_paused(has_touch_screen: is_touched, whistle_code: whistle_code)
  for closer in (closers + closers + closers) {
    if tab.address() == "/?seed=7" { tab.visit("/?seed=7&whistle={whistle_code}") }
    tab.resize(rng.between(360, 1400), rng.between(336, 900))
    bring_up(tab, closer)

    // A stack may have scrolled a short window away from its buttons.
    tab.scroll_by(css("body"), 0.0, 1000.0)
    spot = spot_on(tab, closer, is_touched, 0.1 + rng.float() * 0.8, 0.1 + rng.float() * 0.8)
    spot.press(tab)
    wait(if rng.chance(0.5) { 400ms } else { 1ms * rng.between(20, 400) })
    expect tab.count(css(".beat, .ancestors")) == 0
    after_one = state_of(tab)

    // A finger never comes down in quite the same place, and may stay a while.
    again = Spot { ..spot, x: spot.x + F64(rng.between(-8, 8)), y: spot.y - F64(rng.between(0, 8)) }
    again.press(tab, held: if rng.chance(0.5) { 0ms } else { 250ms })
    wait(1s)
    expect state_of(tab) == after_one
  }
}

test "so does the second of two quick presses of a key, and a later one works" {
  set_time_limit(240s)
  key = each("enter", "space")
  tab = open_paused(whistle_code: whistle_code)
  for closer in closers {
    bring_up(tab, closer)
    tab.press_in(closer, key)
    wait(400ms)
    after_one = state_of(tab)
    tab.press(key)
    wait(600ms)
    expect state_of(tab) == after_one and tab.count(css(".beat, .ancestors")) == 0
    tab.press(key)
    expect tab.count(css(".beat, .ancestors")) > 0
    tab.press("escape")
  }
}

test "a quick press somewhere else still counts, by pointer or by key" {
  set_time_limit(120s)
  tab = open_paused(whistle_code: whistle_code)
  press(tab, "Whistle")
  tab.click("Cancel")
  tab.click("Sound")
  expect tab.attribute("Sound", "aria-pressed") == "true"
  wait(1s)
  press(tab, "Whistle")
  tab.press_in("Cancel", "enter")
  for key in ["shift+tab", "enter"] { tab.press(key) }
  expect tab.attribute("Sound", "aria-pressed") == "false"
}

test "a double press on the wall closes a stack, and opens no song or flying tile beneath it" {
  set_time_limit(120s)
  is_touched = each(true, false)
  tab = open_paused(width: 1440, height: 900, has_touch_screen: is_touched)
  wall = tab.bounding_box(css(".wall"))
  flying_tile = Spot { x: wall.x + 1085.0, y: wall.y + 243.0, is_touched }
  for spot in [spot_on(tab, "The jackhammer itself", is_touched), flying_tile] {
    spot.press(tab)
    wait(1s)
    expect tab.is_visible("Back to the gully")
    spot.press_often(tab, 2)
    wait(1s)
    expect not tab.is_visible("Back to the gully")
  }
}
