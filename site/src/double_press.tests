import test_tabs { BrowserTab, css, wait }
import ./helpers { open_paused, press, text_of }
import ./scene/fixtures { usual_tune }

with test_tabs

const whistle_code = "20-{usual_tune}"
const closers: List<Text> = ["Cancel", "Whistle it", "Take it back", "Back to the gully"]

// A point of the window, and what presses it.
data Spot { x: F64, y: F64, is_touched: Bool }

// `across` and `down` are from 0 to 1.
fn spot_on(
  tab: BrowserTab,
  target: Str,
  is_touched: Bool,
  across: F64 = 0.5,
  down: F64 = 0.5,
) -> Spot {
  box = tab.bounding_box(target)
  Spot { x: box.x + box.width * across, y: box.y + box.height * down, is_touched }
}

// It presses whatever is there by now.
fn Spot.press(self, tab: BrowserTab) {
  page = tab.bounding_box(css("body"))
  if @is_touched {
    tab.finger_down(css("body"), @x - page.x, @y - page.y)
    tab.finger_up()
  } else {
    tab.point_at(css("body"), @x - page.x, @y - page.y)
    tab.pointer_down()
    tab.pointer_up()
  }
}

fn Spot.press_often(self, tab: BrowserTab, times: Int) {
  for _ in 0..times {
    @press(tab)
    wait(150ms)
  }
}

fn bring_up(tab: BrowserTab, closer: Str) {
  press(tab, if closer == "Back to the gully" { "The whistle itself" } else { "Whistle" })
}

test "a double press on a button that closes the beats or a stack leaves the story where it was" {
  set_time_limit(240s)
  (width, height, is_touched) = each((360, 740, true), (844, 390, true), (820, 1180, false))
  tab = open_paused(width: width, height: height, has_touch_screen: is_touched)
  for closer in closers {
    tab.visit("/?seed=7&whistle={whistle_code}")
    bring_up(tab, closer)
    spot_on(tab, closer, is_touched).press_often(tab, 2)
    wait(1s)
    expect tab.count(css(".beat, .ancestors")) == 0 and text_of(tab, "h2") == "Summer, year 17"
    expect tab.is_visible("Play") and tab.count(css("[aria-pressed=true]")) == 0
    expect tab.address()
      == (if closer == "Take it back" { "/?seed=7" } else { "/?seed=7&whistle={whistle_code}" })
  }
}

test "a second after a double tap the slider works, and every quick tap on a beat counts" {
  set_time_limit(120s)
  tab = open_paused(width: 360, height: 740, has_touch_screen: true, whistle_code: whistle_code)
  press(tab, "Whistle")
  spot_on(tab, "Cancel", true).press_often(tab, 2)
  wait(850ms)
  spot_on(tab, "Years", true, across: 0.99).press(tab)
  expect text_of(tab, "h2") == "Winter, year 47"
  tab.tap("Whistle")
  spot_on(tab, "Beat 2, rest", true).press_often(tab, 3)
  expect tab.is_visible("Beat 2, high")
}
