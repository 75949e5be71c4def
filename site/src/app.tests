import test_tabs { css, open_tab }

test "the creek is drawn in green" with test_tabs {
  tab = open_tab("/")
  wall = tab.bounding_box(css("canvas"))
  water = tab.color_at(css("canvas"), wall.width * 0.505, wall.height * 0.95)
  expect water.g > water.r * 2
}
