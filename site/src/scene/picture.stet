// Chooses a color for every tile at one moment.
import shading { Rgb }
import ../rules/chronicle { Chronicle }
import ../rules/timetable { Timetable }
import ./gully { Tile }
import ./scenery
import ./weather { Weather }

// All that the tiles' colors depend on.
pub data Picture { weather: Weather }

pub fn Picture.new(
  chronicle: Chronicle,
  timetable: Timetable,
  seconds: F32,
  clock: F32,
) -> Picture {
  is_raining = chronicle.rang_out(timetable.day, :rain) is not none
  Picture { weather: Weather(timetable.day, timetable.hour(seconds), is_raining, clock) }
}

pub fn Picture.colors(self, tiles: [Tile]) -> List<u32> {
  tiles.map(tile => (@color(tile) * (0.93 + 0.14 * tile.grain)).opaque().to_bytes())
}

fn Picture.color(self, tile: Tile) -> Rgb {
  match tile.part {
    :backdrop => scenery.ground(tile, @weather)
    :leaf(color) => scenery.leaf(color, tile, @weather)
    :solid(color) => scenery.lit(color, tile, @weather)
  }
}
