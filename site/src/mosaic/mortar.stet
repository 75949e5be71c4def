// Sets tiles as a mosaicist does: the figures first, and then each later tile is cut to fit round
// those that are already down.
import shading { random, smoothstep }
import ./shape { Shape }
import ./wall { Stone, Wall, are_apart, has_no_repeats, never_overlap, pixels_high, pixels_wide }

const pixels_per_unit = F32(pixels_wide) / wall.width

// Light catches a tile's rounded edge for this many units in.
const bevel: F32 = 2.2
const grout_gloss: F32 = 0.4

// `room` has each pixel's distance from the nearest tile, which is 0 once it's covered.
pub type Mortar { room: List<F32>, stones: List<Stone> }
  claim never_overlap(@stones)
  claim every stone in @stones { is_marked(stone, @room) }

spec fn is_marked(stone: Stone, room: [F32]) -> Bool {
  every pixel in stone.pixels { pixel < room.size and room[pixel] <= 0 }
}

pub fn Mortar.new() -> Mortar {
  Mortar { room: List.filled(pixels_wide * pixels_high, bevel), stones: [] }
}

// Returns false if there's no room left for any of the tile.
pub fn Mortar.set(edit self, shape: Shape) -> Bool {
  (a, b, c, d) = shape.edges()
  from = (shape.top_left() - bevel) * pixels_per_unit
  to = (shape.bottom_right() + bevel) * pixels_per_unit + 1
  center = shape.center()

  // No tile lies quite flat, so each is a little brighter on one side.
  tilt_x = (random(@stones.size * 2) - 0.7) * 0.016
  tilt_y = (random(@stones.size * 2 + 1) - 0.9) * 0.016

  var stone = Stone {}
  for row in from.y.to_int_clamped(0, pixels_high)..to.y.to_int_clamped(0, pixels_high) {
    invariant every laid in @stones { is_marked(laid, @room) and are_apart(stone, laid) }

    y = (F32(row) + 0.5) / pixels_per_unit
    for column in from.x.to_int_clamped(0, pixels_wide)..to.x.to_int_clamped(0, pixels_wide) {
      invariant every laid in @stones { is_marked(laid, @room) and are_apart(stone, laid) }
      invariant is_marked(stone, @room) and has_no_repeats(stone.pixels)

      pixel = row * pixels_wide + column
      room = @room[pixel]
      if room <= 0 { continue }
      x = (F32(column) + 0.5) / pixels_per_unit
      depth = min(min(a.depth(x, y), b.depth(x, y)), min(c.depth(x, y), d.depth(x, y)))
      @room[pixel] = if depth < 0 { min(room, -depth) } else { 0 }
      if depth < 0 { continue }
      face = 1 + (x - center.x) * tilt_x + (y - center.y) * tilt_y
      stone.pixels.push(u32(pixel))
      stone.gloss.push(gloss(min(depth, room), face))
    }
  }

  if stone.pixels.is_empty() { return false }
  @stones.push(stone)
  true
}

fn gloss(depth: F32, face: F32) -> u8 {
  raised = smoothstep(0.3, 1.1, depth) * 0.85 + smoothstep(1, bevel, depth) * 0.15
  level = grout_gloss + (face - grout_gloss) * raised
  u8((level * F32(wall.full_gloss)).to_int_clamped(0, 255))
}

pub fn Mortar.harden(take self) -> Wall { Wall(take @stones) }
