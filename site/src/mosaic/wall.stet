// A finished wall of tiles. Nothing can edit one, so its tiles stay put, and all that the rest of
// the page can give it is a color for each.

// The scene is laid out in these units.
pub const width: F32 = 1800
pub const height: F32 = 900

pub const pixels_wide = 2160
pub const pixels_high = 1080

// The pixels that one tile covers, and how brightly each of them shows its color. The edges are
// dim, which makes the grout.
pub data Stone { pixels: List<u32> = [], gloss: List<u8> = [] }

// A pixel with this much gloss shows its tile's color exactly.
pub const full_gloss = 128

pub type Wall { pub readonly stones: List<Stone> }
  claim never_overlap(@stones)

pub spec fn never_overlap(stones: [Stone]) -> Bool {
  every later, stone in stones {
    has_no_repeats(stone.pixels) and every earlier in 0..later { are_apart(stone, stones[earlier]) }
  }
}

pub spec fn has_no_repeats(pixels: [u32]) -> Bool {
  every later in 0..pixels.size {
    every earlier in 0..later { pixels[earlier] != pixels[later] }
  }
}

pub spec fn are_apart(a: Stone, b: Stone) -> Bool {
  every pixel in a.pixels { not b.pixels.has(pixel) }
}

pub fn Wall.new(take stones: List<Stone>) -> Wall {
  proved require never_overlap(stones)

  Wall { stones }
}

// Gives each tile its color from `colors`, in an image that already shows those in `shown`. The
// image has four bytes to a pixel, and a color has red in its low byte.
pub fn Wall.recolor(self, edit image: [u8], shown: [u32], colors: [u32]) {
  // The picture changes only within tiles that have been given a new color.
  claim every at in 0..image.size {
    image[at] == old image[at]
      or any tile in 0..@stones.size { colors[tile] != shown[tile] and covers(@stones[tile], at) }
  }

  // Every tile ends up in its color, unless it was skipped because `shown` was wrong about it.
  claim every tile, stone in @stones {
    if colors[tile] != shown[tile] or shows(old image, stone, shown[tile]) {
      shows(image, stone, colors[tile])
    }
  }

  for tile, stone in @stones {
    invariant every done in 0..tile {
      if colors[done] != shown[done] { shows(image, @stones[done], colors[done]) }
    }

    if colors[tile] != shown[tile] { stone.paint(edit image, colors[tile]) }
  }
}

spec fn covers(stone: Stone, byte: Int) -> Bool {
  any pixel in stone.pixels { pixel == byte / 4 }
}

// Each pixel of the stone is opaque, and has this color at its own gloss.
spec fn shows(image: [u8], stone: Stone, color: u32) -> Bool {
  every i, pixel in stone.pixels {
    stone.gloss.get(i) is some(gloss)
      and image.get(pixel * 4) == glossed(color & 255, gloss)
      and image.get(pixel * 4 + 1) == glossed((color >> 8) & 255, gloss)
      and image.get(pixel * 4 + 2) == glossed((color >> 16) & 255, gloss)
      and image.get(pixel * 4 + 3) == 255
  }
}

spec fn glossed(channel: u32, gloss: u8) -> u8 { u8.of(channel * gloss / full_gloss) else 255 }

// Earlier pictures leave no trace: however two images came to show the same colors, they're the
// same wherever there's a tile.
pub proof fn colors_decide_the_picture(wall: Wall, colors: [u32], worn: [u8], fresh: [u8]) {
  require colors.size == wall.stones.size and worn.size == fresh.size
  require every tile, stone in wall.stones {
    shows(worn, stone, colors[tile]) and shows(fresh, stone, colors[tile])
  }

  claim every at in 0..worn.size {
    every stone in wall.stones {
      if covers(stone, at) { worn[at] == fresh[at] }
    }
  }
}

fn Stone.paint(self, edit image: [u8], color: u32) {
  proved require has_no_repeats(@pixels)
  claim shows(image, self, color)
  claim every at in 0..image.size { image[at] == old image[at] or covers(self, at) }

  (red, green, blue) = (color & 255, (color >> 8) & 255, (color >> 16) & 255)
  for i, pixel in @pixels {
    at = Int(pixel) * 4
    gloss = u32(@gloss[i])
    image[at] = shine(red, gloss)
    image[at + 1] = shine(green, gloss)
    image[at + 2] = shine(blue, gloss)
    image[at + 3] = 255
  }
}

inline fn shine(channel: u32, gloss: u32) -> u8 { u8(min(channel * gloss / full_gloss, 255)) }
