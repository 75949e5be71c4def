import shading { vec2 }

test "a band's courses lie side by side, with their joints staggered" {
  tiles = line(vec2(0, 0), vec2(40, 0)).band([8, 8], 2, 20)
  expect tiles.map(tile => tile.shape.center())
    == [vec2(10, -2), vec2(30, -2), vec2(5, 2), vec2(20, 2), vec2(35, 2)]
}

test "a stem keeps its length however it curls" {
  expect stem(vec2(5, 5), 1, 100, F32(each(0..9))).length().is_near(100, 0.01)
}

test "rings stay inside their oval" {
  tiles = rings(vec2(0, 0), vec2(50, 25), 2)
  expect tiles.size == 1 + 7 + 13
  expect tiles.all(tile => (tile.shape.b / vec2(50, 25)).length() < 1.001)
}
