// A finished wall of tiles. Nothing can edit one, so its tiles stay put, and all that the rest of
// the page can give it is a color for each.

// The scene is laid out in these units.
pub const width: F32 = 1800
pub const height: F32 = 900

pub const pixels_wide = 2160
pub const pixels_high = 1080

// The pixels that one tile covers, and how brightly each of them shows its color. The edges are
// dim, which makes the grout.
pub data Stone { pixels: List<u32> = [], gloss: List<u8> = [] }

// A pixel with this much gloss shows its tile's color exactly.
pub const full_gloss = 128

pub type Wall { pub readonly stones: List<Stone> }

pub fn Wall.new(take stones: List<Stone>) -> Wall { Wall { stones } }

// Gives each tile its color from `colors`, in an image that already shows those in `shown`. The
// image has four bytes to a pixel, and a color has red in its low byte.
pub fn Wall.recolor(self, edit image: [u8], shown: [u32], colors: [u32]) {
  // The picture changes only within tiles that have been given a new color.
  claim every at in 0..image.size {
    image[at] == old image[at]
      or any tile in 0..@stones.size { colors[tile] != shown[tile] and covers(@stones[tile], at) }
  }

  for tile, stone in @stones {
    if colors[tile] != shown[tile] { stone.paint(edit image, colors[tile]) }
  }
}

spec fn covers(stone: Stone, byte: Int) -> Bool {
  any pixel in stone.pixels { pixel == byte / 4 }
}

fn Stone.paint(self, edit image: [u8], color: u32) {
  claim every at in 0..image.size { image[at] == old image[at] or covers(self, at) }

  (red, green, blue) = (color & 255, (color >> 8) & 255, (color >> 16) & 255)
  for i, pixel in @pixels {
    at = Int(pixel) * 4
    gloss = u32(@gloss[i])
    image[at] = shine(red, gloss)
    image[at + 1] = shine(green, gloss)
    image[at + 2] = shine(blue, gloss)
    image[at + 3] = 255
  }
}

inline fn shine(channel: u32, gloss: u32) -> u8 { u8(min(channel * gloss / full_gloss, 255)) }
