// A tail is a fixed fan of curved spokes. It seems to swing because its feathers are colored onto
// different spokes.
import shading { Rgb, Rgba, Vec2, abs, direction, fract, sin, transparent }
import ../mosaic/color { hex }
import ../mosaic/courses { taper }
import ../mosaic/shape { Shape }
import ./lyrebird { Perch }
import ./piece { Piece }
import ./pose { Pose }

const length: F32 = 360

// Angles are in radians, from straight ahead of the bird, up and over his back.
const first_angle: F32 = 0.75
const last_angle: F32 = 3.65

// How far the spokes arch forward by their tips.
const arch: F32 = 0.52

// The tail's angle and half its spread when it's trailing, raised, and thrown forward.
const angles: List<F32> = [3.25, 2.2, 1.56]
const spreads: List<F32> = [0.16, 0.4, 0.62]

// The two outer feathers bow out, in and out again, like the arms of a lyre.
const lyre: List<F32> = [0.9, 1.15, 1.25, 1.2, 1, 0.78, 0.66, 0.76, 1.2]

const filament = hex(0xf6f3ea)
const cream = hex(0xf0dcb4)
const chestnut = hex(0x9e5428)
const umber = hex(0x63351f)

// One tile of the fan. `reach` goes from 0 at the root to 1 at the tip.
pub data Barb { angle: F32, reach: F32, is_filament: Bool }

pub fn fan(perch: Perch) -> List<Piece> {
  rings = (28 * perch.size).to_int_clamped()
  var pieces = List<Piece>()
  for ring in 0..rings {
    (inner, outer) = (max(F32(ring) / F32(rings), 0.01), F32(ring + 1) / F32(rings))

    // The spokes fork twice on their way out, which keeps the tiles about the same width.
    forks = if inner < 0.17 { 1 } else if inner < 0.42 { 2 } else { 4 }
    spokes = (20 * perch.size).round().to_int_clamped() * forks
    step = (last_angle - first_angle) / F32(spokes)
    for spoke in 0..spokes {
      (from, to) = (first_angle + step * F32(spoke), first_angle + step * F32(spoke + 1))
      shape = Shape {
        a: spot(from, inner),
        b: spot(from, outer),
        c: spot(to, outer),
        d: spot(to, inner),
      }

      barb = Barb {
        angle: (from + to) / 2,
        reach: (inner + outer) / 2,
        is_filament: spoke % 2 == 0,
      }

      pieces.push(perch.piece(shape, :fan(perch, barb)))
    }
  }

  pieces
}

fn spot(angle: F32, reach: F32) -> Vec2 {
  direction(arch * reach * reach - angle) * (reach * length)
}

// The feather that's over a tile, with how much it hides of the ground behind.
pub fn Barb.color(self, pose: Pose, clock: F32) -> Rgba {
  along = @reach / pose.tail_growth
  if along > 1 { return transparent }

  shiver = pose.shaking * 0.05 * along * sin(clock * 17 - along * 4)
  aside = abs(@angle - taper(angles, pose.tail_lift) - shiver)
  beyond_lyre = (aside - taper(spreads, pose.tail_lift) * taper(lyre, along)) * @reach * length
  if abs(beyond_lyre) < 6 + 12 * along { return lyre_feather(along).opaque() }
  if beyond_lyre > 0 { return transparent }

  shimmer = pose.shaking * 0.14 * sin(clock * 9 - along * 14)
  filament.with_alpha(if @is_filament { 0.86 + shimmer } else { 0.3 * (1 - along) })
}

fn lyre_feather(along: F32) -> Rgb {
  if along > 0.93 { umber } else if fract(along * 7) < 0.5 { chestnut } else { cream }
}
