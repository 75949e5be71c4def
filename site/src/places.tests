// Where the page tests look on the wall. The numbers are written out, and not asked of the code,
// so that a test notices if a song moves.
import ./mosaic/grid { Cell }

// Each of these is a song's first tile.
pub const crews_jackhammer = Cell { column: 59, row: 19 }
pub const crews_truck = Cell { column: 74, row: 15 }
pub const youngsters_first_song = Cell { column: 61, row: 39 }

// The bird on the mound always begins with the jackhammer.
pub const elders_jackhammer = Cell { column: 51, row: 34 }
pub const elders_second_song = Cell { column: 49, row: 24 }
pub const elders_third_song = Cell { column: 35, row: 19 }
pub const elders_fifth_song = Cell { column: 41, row: 13 }

// The tune that's being made and the visitor's whistle lie here too.
pub const elders_whistle = Cell { column: 54, row: 29 }

// The first tile of a machine's song in a stack, so far down the wall.
pub fn stacked_at(row: Int) -> Cell { Cell { column: 51, row } }

pub const in_the_sky = Cell { column: 60, row: 6 }
pub const on_the_road = Cell { column: 50, row: 28 }
pub const in_the_creek = Cell { column: 60, row: 57 }
