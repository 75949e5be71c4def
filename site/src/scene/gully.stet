// Lays every tile of the gully, once.
import shading { Vec2, random }
import ../mosaic/grid { Cell }
import ../mosaic/mortar { Mortar }
import ../mosaic/wall { Wall }
import ./crew
import ./forest
import ./land { Ground }
import ./lyrebird { Perch }
import ./piece { Part, Piece }
import ./sky
import ./tail

// What the painter needs to know about one tile. `grain` is its own number from 0 to 1, by which it
// differs a little from its neighbors.
pub data Tile { at: Vec2, cell: Cell, grain: F32, beam: F32, part: Part, ground: Ground }

// `tiles` are in the same order as the wall's stones.
pub type Gully { pub readonly wall: Wall, pub readonly tiles: List<Tile> }

pub fn Gully.new() -> Gully {
  var mortar = Mortar(), tiles = List<Tile>()
  for piece in front_to_back() {
    if not mortar.set(piece.shape) { continue }
    at = piece.shape.center()
    (cell, beam, ground) = (grid.cell_at(at), sky.beam_at(at), land.ground_at(at))
    tiles.push(Tile { at, cell, grain: random(tiles.size), beam, part: piece.part, ground })
  }

  Gully { wall: mortar.harden(), tiles }
}

fn front_to_back() -> List<Piece> {
  Perch.all.flat_map(perch => perch.bird())
    + forest.floor()
    + forest.canopy()
    + crew.pieces()
    + Perch.all.flat_map(tail.fan)
    + sky.pieces()
    + backdrop()
}

fn backdrop() -> List<Piece> {
  var pieces = List<Piece>()
  for row in -1..=grid.rows {
    for column in -1..=grid.columns {
      cell = Cell { column, row }
      for shape in cell.shapes(1) { pieces.push(Piece { shape, part: :backdrop }) }
    }
  }

  pieces
}
