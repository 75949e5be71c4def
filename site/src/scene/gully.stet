// Lays every tile of the gully, once.
import shading { Vec2, random }
import ../mosaic/grid { Cell }
import ../mosaic/mortar { Mortar }
import ../mosaic/wall { Wall }
import ./land { Ground }

// What the painter needs to know about one tile. `grain` is its own number from 0 to 1, by which it
// differs a little from its neighbors.
pub data Tile { at: Vec2, cell: Cell, grain: F32, ground: Ground }

// `tiles` are in the same order as the wall's stones.
pub type Gully { pub readonly wall: Wall, pub readonly tiles: List<Tile> }

pub fn Gully.new() -> Gully {
  var mortar = Mortar(), tiles = List<Tile>()
  for row in -1..=grid.rows {
    for column in -1..=grid.columns {
      for shape in (Cell { column, row }).shapes(1) {
        if not mortar.set(shape) { continue }
        at = shape.center()
        tiles.push(Tile {
          at,
          cell: grid.cell_at(at),
          grain: random(tiles.size),
          ground: land.ground_at(at),
        })
      }
    }
  }

  Gully { wall: mortar.harden(), tiles }
}
