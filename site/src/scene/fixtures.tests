// What the scene's tests share with the page's.
import shading { Rgb, rgb }
import ../mosaic/color { hex }
import ../mosaic/grid { Cell }
import ../rules/chronicle { Chronicle }
import ../rules/song { Tone }
import ../rules/stories { told_through, usual_seed }
import ../rules/timetable { Timetable }
import ../rules/whistle { Whistle }
import ./air { Air, ink, tone_code }
import ./gully { Tile }
import ./picture { Picture }
import ./ribbon { Ribbon }

pub fn noon_of(day: Int, seed: Int = usual_seed, whistled: Whistle? = none) -> Picture {
  told = told_through(day, seed: seed, whistled: whistled)
  today = Timetable(told, day)
  Picture(told, today, today.noon, 0)
}

pub fn moment_of(day: Int, seconds: F32, clock: F32 = 0) -> Picture {
  told = told_through(day)
  Picture(told, Timetable(told, day), seconds, clock)
}

// Each cell that's colored by a tile in flight, with the number of the song that the tile is from.
pub fn seen_in_flight(moment: Picture) -> List<(Cell, Int)> {
  var seen = List<(Cell, Int)>()
  for sung in moment.ribbons {
    own = cells_lit_by(sung, [], moment.seconds)
    for cell in cells_lit_by(sung, moment.ribbons, moment.seconds) {
      from = if own.has(cell) { some(sung.id) } else { sung.telling.retelling?.loan?.from }
      seen.push((cell, from else panic("a tile came from nowhere")))
    }
  }

  seen
}

fn cells_lit_by(sung: Ribbon, lenders: [Ribbon], seconds: F32) -> List<Cell> {
  var tints = Air()
  sung.fly(edit tints, lenders, seconds, 0)
  every_cell().filter(cell => tints.over(cell, ink) != ink)
}

pub fn every_cell() -> List<Cell> {
  List.filled_by(grid.columns * grid.rows, i => {
    Cell { column: i % grid.columns, row: i / grid.columns }
  })
}

// The colors that the canvas is given for these tiles.
pub fn shown_on(tiles: [Tile], moment: Picture) -> List<Rgb> {
  moment.colors(tiles).map(bytes => {
    rgb(F32(bytes & 255), F32((bytes >> 8) & 255), F32((bytes >> 16) & 255)) / 255
  })
}

// A plain model of a stack: the tiles of every ancestor, leaving out a bird's own repeats.
pub fn line_of(told: Chronicle, id: Int) -> List<List<Tone>> {
  child = told.tellings[id]
  retelling = child.retelling else return [child.song.tiles]
  parent = told.tellings[retelling.parent]
  var line = line_of(told, retelling.parent)
  if parent.song != child.song or parent.retelling?.bird != retelling.bird {
    line.insert(0, child.song.tiles)
  }

  line
}

pub fn brightness(color: Rgb) -> F32 { max(color.r, max(color.g, color.b)) }

pub fn difference(a: Rgb, b: Rgb) -> F32 {
  (a.r - b.r).abs() + (a.g - b.g).abs() + (a.b - b.b).abs()
}

// Any dark tile is a rest. It's none if the color could be taken for two tones, or for no tone.
pub fn tone_shown_by(color: Rgb) -> Tone? {
  if brightness(color) < 0.28 { return Tone.rest }
  alike = Tone.all.filter(tone => is_shade_of(color, hex(tone_code(tone))))
  if alike.size == 1 { alike[0] } else { none }
}

// Grain and ripple make a tile up to a quarter brighter or darker.
fn is_shade_of(color: Rgb, plain: Rgb) -> Bool {
  for percent in 75..=125 by 2 {
    if difference(clipped(color), clipped(plain * F32(percent) / 100)) < 0.08 { return true }
  }

  false
}

fn clipped(color: Rgb) -> Rgb { rgb(min(color.r, 1), min(color.g, 1), min(color.b, 1)) }
