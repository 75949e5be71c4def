// The colors that songs lend to the cells of the grid. Each tile takes on its own cell's.
import shading { Rgb, Rgba, sin, transparent }
import ../mosaic/color { hex }
import ../mosaic/grid { Cell }
import ../rules/song { Tone, source_of }

pub const ink = hex(0x0b1220)

pub table tone_code(tone: Tone) -> u32 {
  :rest    => 0x1a2233
  :hammer  => 0xff7d14
  :beep    => 0xffffff
  :saw     => 0xee2f62
  :pool    => 0x17b56e
  :ripple  => 0x3fe07c
  :spray   => 0x9af59a
  :drop    => 0x3f8cff
  :drizzle => 0x7cc0ff
  :low     => 0x7430e0
  :middle  => 0xb85cf5
  :high    => 0xe2b8ff
}

// Tiles from the creek still ripple.
pub fn tone_color(tone: Tone, beat: Int, clock: F32) -> Rgb {
  ripple = if source_of(tone) == :creek { 0.13 * sin(F32(beat) * 0.9 - clock * 4) } else { 0 }
  hex(tone_code(tone)) * (1 + ripple)
}

// Each tint is already multiplied by its strength.
pub type Air { tints: List<Rgba> }

pub fn Air.new() -> Air {
  Air { tints: List.filled(grid.columns * grid.rows, transparent) }
}

fn index(cell: Cell) -> Int? {
  is_on_wall = 0 <= cell.column < grid.columns and 0 <= cell.row < grid.rows
  if is_on_wall { cell.row * grid.columns + cell.column } else { none }
}

pub fn Air.tint(edit self, cell: Cell, color: Rgb, strength: F32) {
  at = index(cell) else return
  @tints[at] = @tints[at].mix(color.opaque(), strength)
}

// Tints the cells above and below one.
pub fn Air.hem(edit self, cell: Cell, color: Rgb, strength: F32) {
  @tint(cell.moved(0, -1), color, strength)
  @tint(cell.moved(0, 1), color, strength)
}

// A tile that's half off the wall goes by the nearest cell that's on it.
pub fn Air.over(self, cell: Cell, behind: Rgb) -> Rgb {
  (column, row) = (cell.column.clamp(0, grid.columns - 1), cell.row.clamp(0, grid.rows - 1))
  tint = @tints[row * grid.columns + column]
  if tint.a == 0 { behind } else { behind * (1 - tint.a) + tint.rgb() }
}
