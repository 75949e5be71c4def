import ../mosaic/wall { pixels_high, pixels_wide }

test "every pixel of the wall belongs to exactly one tile" {
  gully = Gully()
  expect gully.tiles.size == gully.wall.stones.size
  var owners = List.filled(pixels_wide * pixels_high, u8(0))
  for stone in gully.wall.stones {
    for pixel in stone.pixels { owners[pixel] += 1 }
  }

  expect owners.count(count => count != 1) == 0
}
