// The background is laid in upright columns and gently rippling rows. Each tile of a song takes one
// cell of this grid.
import shading { Vec2, abs, floor, random, sin, smoothstep, vec2 }
import ./shape { Shape }

pub const pitch: F32 = 15
pub const columns = 120
pub const rows = 60

pub data Cell { column: Int, row: Int }

// How far the rows have rippled from level. They calm down near the road.
fn sway(level: Vec2) -> F32 {
  ripple = 9 * sin(level.x / 58 + level.y / 130) + 5 * sin(level.x / 170 + 1)
  ripple * (0.15 + 0.85 * smoothstep(40, 200, abs(level.y - 410)))
}

// Where a point would be if the rows were level.
pub fn leveled(at: Vec2) -> Vec2 {
  var level = at
  for _ in 0..4 { level.y = at.y - sway(level) }
  level
}

// The place on the wall that's so many cells across and down.
pub fn place(across: F32, down: F32) -> Vec2 {
  level = vec2(across, down) * pitch
  vec2(level.x, level.y + sway(level))
}

pub fn cell_at(at: Vec2) -> Cell {
  cells = leveled(at) / pitch
  Cell { column: floor(cells.x).to_int_clamped(), row: floor(cells.y).to_int_clamped() }
}

pub fn Cell.moved(self, across: Int, down: Int) -> Cell {
  Cell { column: @column + across, row: @row + down }
}

pub fn Cell.center(self) -> Vec2 { place(F32(@column) + 0.5, F32(@row) + 0.5) }

// The tiles that fill a cell, with `parts` of them along each side.
pub fn Cell.shapes(self, parts: Int) -> List<Shape> {
  List.filled_by(parts * parts, i => {
    (x, y) = (@column * parts + i % parts, @row * parts + i / parts)
    Shape {
      a: corner(x, y, parts),
      b: corner(x + 1, y, parts),
      c: corner(x + 1, y + 1, parts),
      d: corner(x, y + 1, parts),
    }
  })
}

// Tiles are cut by hand, so no corner is quite where it should be.
fn corner(x: Int, y: Int, parts: Int) -> Vec2 {
  seed = (y * 1000 + x) * 2
  slip = (vec2(random(seed), random(seed + 1)) - 0.5) * 0.16
  place((F32(x) + slip.x) / F32(parts), (F32(y) + slip.y) / F32(parts))
}

test "the middle of every cell is found to be in that cell" {
  for column in 0..columns {
    for row in 0..rows {
      cell = Cell { column, row }
      expect cell_at(cell.center()) == cell
      expect cell.shapes(2).all(part => cell_at(part.center()) == cell)
    }
  }
}
