// The outlines of tiles, before they're cut to fit.
import shading { Vec2, vec2 }

// Four corners of a convex outline, in order round it, in either direction.
pub data Shape { a: Vec2, b: Vec2, c: Vec2, d: Vec2 }

pub fn Shape.square(center: Vec2, side: F32) -> Shape {
  (falling, rising) = (vec2(side, side) / 2, vec2(side, -side) / 2)
  Shape { a: center - falling, b: center + rising, c: center + falling, d: center - rising }
}

pub fn Shape.center(self) -> Vec2 { (@a + @b + @c + @d) / 4 }
pub fn Shape.top_left(self) -> Vec2 { @a.min(@b).min(@c).min(@d) }
pub fn Shape.bottom_right(self) -> Vec2 { @a.max(@b).max(@c).max(@d) }

pub data Edge { inward: Vec2, offset: F32 }

// How far inside the edge a point is. It's negative outside.
pub inline fn Edge.depth(self, x: F32, y: F32) -> F32 { @inward.x * x + @inward.y * y - @offset }

pub fn Shape.edges(self) -> (Edge, Edge, Edge, Edge) {
  (@edge(@a, @b), @edge(@b, @c), @edge(@c, @d), @edge(@d, @a))
}

fn Shape.edge(self, from: Vec2, to: Vec2) -> Edge {
  normal = (to - from).perpendicular().normalize_or_zero()
  inward = if normal.dot(@center() - from) < 0 { -normal } else { normal }
  Edge { inward, offset: inward.dot(from) }
}
