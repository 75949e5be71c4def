import test_tabs { BrowserTab, wait }
import ./helpers { open_paused, press, skip_to, text_of }

with test_tabs

test "the caption follows the crew from its coming to its going" {
  set_time_limit(120s)
  tab = open_paused()
  expect text_of(tab, ".caption")
    == "A road crew has come to the gully. Wattle the lyrebird listens."
  skip_to(tab, 1)
  expect text_of(tab, ".caption")
    == "At dawn Wattle shakes his tail forward, and rehearses what he heard."
  press(tab, "Play")
  expect text_of(tab, ".caption") == "The crew packs up and drives away. They forget a cone."
}

test "once the road is quiet, the caption tells of moss, of lessons and of the last square" {
  set_time_limit(120s)
  tab = open_paused()
  skip_to(tab, 2)
  expect text_of(tab, "h2, .caption") == "Winter, year 1 | The road has gone quiet. Wattle has not."
  skip_to(tab, 21)
  expect text_of(tab, "h2, .caption")
    == "Autumn, year 18 | Moss is taking the road. Sassafras keeps the machines running."
  expect text_of(tab, ".when p") == "2 of the jackhammer’s 13 orange squares left"
  skip_to(tab, 25)
  expect text_of(tab, "h2, .caption")
    == "Autumn, year 22 | Lichen learns the roadworks as Sassafras tells them."
  expect text_of(tab, ".when p") == "1 of the jackhammer’s 13 orange squares left"
  skip_to(tab, 27)
  expect text_of(tab, "h2, .caption")
    == "Spring, year 24 | The jackhammer is green and rippling now, with one orange square left in it."
}

fn is_hurried(tab: BrowserTab) -> Bool { tab.attribute("Hurry", "aria-pressed") == "true" }

test "Hurry sets a paused story going, and is otherwise a switch of its own" {
  set_time_limit(120s)
  tab = open_paused()
  press(tab, "Hurry")
  expect tab.is_visible("Pause") and is_hurried(tab)
  press(tab, "Hurry")
  expect tab.is_visible("Pause") and not is_hurried(tab)
  press(tab, "Hurry")
  press(tab, "Pause")
  expect tab.is_visible("Play") and is_hurried(tab)
  day = tab.value("Years")
  wait(10s)
  expect tab.value("Years") == day
}
