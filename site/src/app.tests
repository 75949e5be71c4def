import test_tabs { css, open_tab, wait }

test "the creek is drawn in green" with test_tabs {
  tab = open_tab("/")
  wall = tab.bounding_box(css("canvas"))
  water = tab.color_at(css("canvas"), wall.width * 0.505, wall.height * 0.95)
  expect water.g > water.r * 2
}

test "night darkens the sky, and leaves the moon bright" with test_tabs {
  tab = open_tab("/")
  tab.set_frame_rate(4)
  wall = tab.bounding_box(css("canvas"))
  (sky_x, moon_x, y) = (wall.width * 0.505, wall.width * 0.708, wall.height * 0.102)
  expect tab.color_at(css("canvas"), sky_x, y).g > 140
  wait(18s)
  expect tab.color_at(css("canvas"), sky_x, y).g < 70
  expect tab.color_at(css("canvas"), moon_x, y).g > 170
}
