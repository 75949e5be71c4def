import shading { vec2 }

const red: u32 = 0xff0000c8
const blue: u32 = 0xffc80000

// Two squares of 12 pixels a side, of which the second is half under the first.
fn overlapping() -> Wall {
  var mortar = Mortar()
  _ = mortar.set(Shape.square(vec2(5, 5), 10))
  _ = mortar.set(Shape.square(vec2(10, 5), 10))
  mortar.harden()
}

test "a later tile is cut to fit round an earlier one" {
  stones = overlapping().stones
  expect stones.map(stone => stone.pixels.size) == [144, 72]
  expect not stones[1].pixels.any(pixel => stones[0].pixels.has(pixel))
}

test "a tile that's hidden or off the wall is left out" {
  var mortar = Mortar()
  expect mortar.set(Shape.square(vec2(10, 10), 20))
  expect not mortar.set(Shape.square(vec2(10, 10), 10))
  expect not mortar.set(Shape.square(vec2(-50, 950), 10))
  expect mortar.harden().stones.size == 1
}

test "recoloring one tile leaves its neighbor as it was" {
  tiles = overlapping()
  var image = List.filled(pixels_wide * 12 * 4, u8(0))
  tiles.recolor(edit image, [0, 0], [red, red])
  tiles.recolor(edit image, [red, red], [red, blue])

  first = (6 * pixels_wide + 6) * 4
  second = (6 * pixels_wide + 15) * 4
  grout = (6 * pixels_wide + 11) * 4
  expect image[first] > 180 and image[first + 2] == 0
  expect image[second] == 0 and image[second + 2] > 180
  expect image[grout] < 100
}
