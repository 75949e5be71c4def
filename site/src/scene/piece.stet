import shading { Rgb }
import ../mosaic/shape { Shape }

// What a tile is a part of, with its color by day.
pub type Part = backdrop | leaf(Rgb) | solid(Rgb)

// A tile that's waiting to be set.
pub data Piece { shape: Shape, part: Part }
