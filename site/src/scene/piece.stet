import shading { Rgb }
import ../mosaic/shape { Shape }
import ./crew { Spot }
import ./lyrebird { Perch }
import ./tail { Barb }

// What a tile is a part of, with its color by day. Tiles can't move, so a bird has tiles for every
// pose, and those that he isn't using show the ground behind him.
pub type Part =
  | backdrop
  | leaf(Rgb)
  | solid(Rgb)
  | plumage(perch: Perch, color: Rgb)
  | wing(perch: Perch, shade: F32)
  | jaw(perch: Perch, is_open: Bool)
  | fan(perch: Perch, barb: Barb)
  | worksite(Spot)

// A tile that's waiting to be set.
pub data Piece { shape: Shape, part: Part }
