// Lays tiles in courses that follow a figure: along a stem, or round a stone.
import math
import shading { Vec2, direction, mix, random }
import ./shape { Shape }

const tau = F32(math.tau)
const spine_segments = 32

// A curved line, as evenly spaced points.
pub type Spine { points: List<Vec2> }

// A curve that's pulled toward `bend` on its way.
pub fn curve(from: Vec2, bend: Vec2, to: Vec2) -> Spine {
  points = List.filled_by(spine_segments + 1, i => {
    along = F32(i) / spine_segments
    from.mix(bend, along).mix(bend.mix(to, along), along)
  })

  Spine { points }
}

pub fn line(from: Vec2, to: Vec2) -> Spine { Spine { points: [from, to] } }

// A stem that sets off at `angle`, and has turned by `turn` at its tip. The greater its
// `stiffness`, the later it bends.
pub fn stem(from: Vec2, angle: F32, length: F32, turn: F32, stiffness: F32 = 1.3) -> Spine {
  var points: List<Vec2> = [from]
  for i in 0..spine_segments {
    heading = angle + turn * (F32(i) / spine_segments).pow(stiffness)
    points.push(points[i] + direction(heading) * (length / spine_segments))
  }

  Spine { points }
}

// The place that's `along` of the way from its start to its end, from 0 to 1.
pub fn Spine.at(self, along: F32) -> Vec2 {
  (i, rest) = segment(@points.size, along)
  @points[i].mix(@points[i + 1], rest)
}

pub fn Spine.heading(self, along: F32) -> Vec2 {
  (@at(along + 0.02) - @at(along - 0.02)).normalize_or_zero()
}

pub fn Spine.length(self) -> F32 {
  var length: F32 = 0
  for i in 1..@points.size { length += (@points[i] - @points[i - 1]).length() }
  length
}

// The value that's `along` of the way through evenly spaced `values`.
pub fn taper(values: [F32], along: F32) -> F32 {
  (i, rest) = segment(values.size, along)
  mix(values[i], values[i + 1], rest)
}

fn segment(count: Int, along: F32) -> (Int, F32) {
  place = along.clamp(0, 1) * F32(count - 1)
  i = place.to_int_clamped(0, count - 2)
  (i, place - F32(i))
}

// A tile, and how far `along` and `across` its figure it lies, each from 0 to 1.
pub data Laid { shape: Shape, along: F32, across: F32 }

// Courses side by side along a spine, with their joints staggered. `step` is a tile's length.
pub fn Spine.band(self, widths: [F32], courses: Int, step: F32) -> List<Laid> {
  count = (@length() / step).round().to_int_clamped(1, 1000)
  var tiles = List<Laid>()
  for course in 0..courses {
    (near, far) = (F32(course) / F32(courses), F32(course + 1) / F32(courses))
    stagger = F32(course % 2) / 2
    for i in 0..count + course % 2 {
      from = max((F32(i) - stagger) / F32(count), 0)
      to = min((F32(i + 1) - stagger) / F32(count), 1)
      shape = Shape {
        a: @beside(widths, from, near),
        b: @beside(widths, to, near),
        c: @beside(widths, to, far),
        d: @beside(widths, from, far),
      }

      tiles.push(Laid { shape, along: (from + to) / 2, across: (near + far) / 2 })
    }
  }

  tiles
}

fn Spine.beside(self, widths: [F32], along: F32, across: F32) -> Vec2 {
  @at(along) + @heading(along).perpendicular() * (taper(widths, along) * (across - 0.5))
}

// An oval of `count` rings round one middle tile. `along` runs outward, and `across` runs round.
pub fn rings(center: Vec2, radii: Vec2, count: Int) -> List<Laid> {
  step = radii / (F32(count) + 0.5)
  var tiles = List<Laid>()
  for ring in 1..=count {
    (inner, outer) = (step * (F32(ring) - 0.5), step * (F32(ring) + 0.5))
    around = ring * 6 + 1
    for i in 0..around {
      across = (F32(i) + random(ring)) / F32(around)
      (from, to) = (direction(across * tau), direction((across + 1 / F32(around)) * tau))
      shape = Shape {
        a: center + inner * from,
        b: center + outer * from,
        c: center + outer * to,
        d: center + inner * to,
      }

      tiles.push(Laid { shape, along: F32(ring) / F32(count), across })
    }
  }

  tiles.push(Laid { shape: Shape.square(center, max(step.x, step.y) * 1.2), along: 0, across: 0 })
  tiles
}
