// How each kind of plant, and a mossy stone, is laid in tiles. Angles are in radians, clockwise
// from the right, and the pieces that come first in a list are in front.
import shading { Rgb, Vec2, abs, direction, noise, random, sin, vec2 }
import ../mosaic/color { hex, ramp }
import ../mosaic/courses { Spine, line, rings, stem, taper }
import ./piece { Piece }

pub const up: F32 = -1.571

const fern_greens = [hex(0x0f3d2a), hex(0x1f6b35), hex(0x4d9a38), hex(0x9cc748), hex(0xdbe67c)]
const gum_greens = [hex(0x1d4a43), hex(0x3f7a62), hex(0x86ab7e)]
const gum_bark = [hex(0x35302f), hex(0x7b6755), hex(0xb9ac92), hex(0xe6dfc6)]
const dark_wood = [hex(0x1d1210), hex(0x47281a), hex(0x80502a)]
const stone_grays = [hex(0x1f2a30), hex(0x55616a), hex(0x969c94)]
pub const moss_greens = [hex(0x1b4629), hex(0x3d7530), hex(0x86ab3c)]

// How long the leaflets are, from a frond's base to its tip.
const frond_outline: List<F32> = [0.15, 0.7, 1, 0.92, 0.72, 0.45, 0.12]

// `light` goes from 0 for a frond in deep shade to 1 for one in the sun.
pub fn frond(spine: Spine, light: F32) -> List<Piece> {
  rib = ramp(fern_greens, 0.45 + light * 0.5).mix(hex(0xb08a45), 0.35)
  var pieces = spine.band([7, 4], 1, 14).map(laid => Piece { shape: laid.shape, part: :leaf(rib) })
  pairs = (spine.length() / 15).to_int_clamped()
  for pair in 2..=pairs {
    along = F32(pair) / F32(pairs)
    reach = taper(frond_outline, along) * (14 + spine.length() * 0.1)
    for side in [F32(-1), 1] {
      tip = spine.at(along) + spine.heading(along).rotate(direction(side * 1.1)) * reach
      for laid in line(spine.at(along), tip).band([11.5, 11, 3.5], 1, 13) {
        shade = light * 0.5 + laid.along * 0.2 + along * 0.2 + side * 0.06
        pieces.push(Piece { shape: laid.shape, part: :leaf(ramp(fern_greens, shade)) })
      }
    }
  }

  pieces
}

// Fronds that arch out from one crown, leaning between `left` and `right` of upright. Every other
// one stands behind, in shade.
pub fn fern(crown: Vec2, length: F32, count: Int, left: F32, right: F32) -> List<Piece> {
  var front = List<Piece>(), behind = List<Piece>()
  for i in 0..count {
    whim = random(i + crown.x.to_int_clamped())
    lean = left + (right - left) * F32(i) / F32(count - 1)
    spine = stem(crown, up + lean, length * (0.85 + 0.2 * whim), (lean * 2.6).clamp(-1.25, 1.25))
    if i % 2 == 0 {
      front.append(frond(spine, 0.7 + 0.3 * whim))
    } else {
      behind.append(frond(spine, 0.1 + 0.25 * whim))
    }
  }

  front + behind
}

// A young frond, still coiled. `side` is 1 or -1, for the way that it curls.
pub fn fiddlehead(root: Vec2, length: F32, side: F32) -> List<Piece> {
  stem(root, up - side * 0.15, length, side * 10.5, stiffness: 4.5)
    .band([8, 9, 8], 1, 8)
    .map(laid => {
      Piece { shape: laid.shape, part: :leaf(hex(0x7aa63a).mix(hex(0xe3c565), laid.along)) }
    })
}

pub fn fern_trunk(spine: Spine) -> List<Piece> {
  spine.band([52, 50, 72], 5, 13).map(laid => {
    shade = 0.55 - abs(laid.across - 0.45) + 0.5 * noise(laid.shape.center() / 9)
    Piece { shape: laid.shape, part: :solid(ramp(dark_wood, shade)) }
  })
}

// A mountain ash, from the top down, with its bark in long strips and moss at its foot.
pub fn gum_trunk(spine: Spine, width: F32) -> List<Piece> {
  spine.band([width, width * 1.05, width * 1.4], (width / 11).to_int_clamped(), 26).map(laid => {
    strip = noise(vec2(laid.across * 9 + width, laid.along * 7))
    bark = ramp(gum_bark, sin(laid.across * 3.1) * 0.55 + strip * 0.6 - 0.15)
    is_mossy = laid.along + strip * 0.4 > 0.88
    Piece {
      shape: laid.shape,
      part: :solid(if is_mossy { ramp(moss_greens, strip * 0.6) } else { bark }),
    }
  })
}

// A twig that's hung with sickle-shaped leaves.
pub fn gum_bough(spine: Spine) -> List<Piece> {
  var pieces =
    spine.band([11, 5], 1, 18).map(laid => Piece { shape: laid.shape, part: :solid(gum_bark[1]) })
  leaves = (spine.length() / 21).to_int_clamped()
  for i in 1..=leaves {
    root = spine.at(F32(i) / F32(leaves))
    whim = noise(root)
    leaf = stem(root, -up + (whim - 0.5) * 1.9, 48 + 34 * random(i), 0.5 - whim)
    for laid in leaf.band([5, 19, 19, 12, 3], 2, 15) {
      color = ramp(gum_greens, random(i + 50) * 0.7 + laid.across * 0.4)
      pieces.push(Piece { shape: laid.shape, part: :leaf(color) })
    }
  }

  pieces
}

// A fallen trunk, laid from left to right, with moss along its top.
pub fn log(spine: Spine) -> List<Piece> {
  spine.band([52, 66], 6, 21).map(laid => {
    patch = noise(laid.shape.center() / vec2(34, 9))
    color = if laid.across < 0.15 + patch * 0.35 {
      ramp(moss_greens, 0.5 + patch * 0.6 - laid.across)
    } else {
      ramp(dark_wood, 1 - laid.across + patch * 0.45)
    }

    Piece { shape: laid.shape, part: :solid(color) }
  })
}

pub fn stone(center: Vec2, radii: Vec2) -> List<Piece> {
  rings(center, radii, (radii.x / 12).to_int_clamped()).map(laid => {
    height = (center.y - laid.shape.center().y) / radii.y + noise(laid.shape.center() / 14) * 0.5
    color = if height > 0.6 {
      ramp(moss_greens, height - 0.2)
    } else {
      ramp(stone_grays, 0.5 + height * 0.7)
    }

    Piece { shape: laid.shape, part: :solid(color) }
  })
}

// The patch of raked earth that a lyrebird displays on.
pub fn mound(center: Vec2, radii: Vec2) -> List<Piece> {
  rings(center, radii, 13).map(laid => {
    shade = laid.along * laid.along * 0.6 + noise(laid.shape.center() / 12) * 0.45
    Piece { shape: laid.shape, part: :solid(ramp(dark_wood, shade)) }
  })
}
