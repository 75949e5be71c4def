// A song with its ancestors stacked beneath it, on the open tiles down the middle of the gully.
import shading { abs, mix, smoothstep }
import ../mosaic/grid { Cell }
import ../rules/chronicle { Chronicle, Telling }
import ../rules/lineage { Version }
import ./air { Air, ink, tone_color }
import ./ribbon { Ribbon }

const middle_column = 60

// A place in that column, as a share of the wall's width.
fn within_middle_column(part: F64) -> F64 { (F64(middle_column) + part) / F64(grid.columns) }

// A fold's words are centered on the first, and a narrow screen slides to the second. They differ
// by about a pixel.
pub const fold_middle = within_middle_column(0.48)
pub const view_middle = within_middle_column(0.6)

// A stack's rows lie between these two rows of the grid, with a gap beneath each.
const top = 6
const bottom = 56
const most_rows = (bottom - top) / 2 + 1

// A longer line is shown a page at a time, between the song, two folds and the machine.
const page_size = most_rows - 4

// The song glides to the top of the stack, and then its ancestors unroll.
const gliding_seconds: F32 = 0.5
pub const opening_seconds: F32 = 1.6

// A fold stands for so many versions that are on other pages.
pub type Entry = version(Version) | later_fold(Int) | earlier_fold(Int)

// One row of a stack. `cell` is where its first tile goes, and `telling` is the first one of its
// version.
pub data Row { entry: Entry, telling: Telling?, cell: Cell }

// One page of a touched song's ancestors. Pages are counted from 0.
pub data Stack { touched: Ribbon, page: Int, beats: Int, rows: List<Row> }

pub fn Stack.new(chronicle: Chronicle, touched: Ribbon, page: Int) -> Stack {
  // The rows are the touched song's own line, and each holds its version's tiles.
  claim accounts_for(result.rows.map(row => row.entry), lineage.trace_back(chronicle, touched.id))
  claim every row in result.rows {
    if row.entry is :version(version) {
      row.telling == chronicle.tellings.get(version.first)
    } else {
      row.telling is none
    }
  }

  // Each row is straight beneath the last, so the rhythm lines up, and none runs off the wall.
  claim every i in 1..result.rows.size { is_beneath(result.rows[i].cell, result.rows[i - 1].cell) }

  claim every row in result.rows {
    min(top, touched.lane.row) <= row.cell.row <= bottom
      and 0 <= row.cell.column <= grid.columns - touched.telling.song.tiles.size
  }

  entries = folded(lineage.trace_back(chronicle, touched.id), page)
  beats = touched.telling.song.tiles.size
  spacing = if (entries.size - 1) * 3 <= bottom - top { 3 } else { 2 }

  // The song keeps its height if there's room beneath it, and otherwise the stack is centered.
  lowest = bottom - (entries.size - 1) * spacing
  highest = if touched.lane.row <= lowest { touched.lane.row } else { (top + lowest) / 2 }
  rows = List.filled_by(entries.size, i => Row {
    entry: entries[i],
    telling: if entries[i] is :version(version) { chronicle.tellings[version.first] } else { none },
    cell: Cell { column: middle_column - beats / 2, row: highest + i * spacing },
  })

  Stack { touched, page, beats, rows }
}

// There's a gap between them, for a swapped tile to cast its color on.
spec fn is_beneath(lower: Cell, upper: Cell) -> Bool {
  lower.column == upper.column and lower.row >= upper.row + 2
}

// Every version is either in its place or counted in a fold, and neither end is ever folded.
spec fn accounts_for(entries: [Entry], versions: [Version]) -> Bool {
  entries.sum(span) == versions.size
    and entries.first() is some(:version(_))
    and entries.last() is some(:version(_))
    and every i, entry in entries {
      span(entry) > 0
        and if entry is :version(version) { versions.get(entries[..i].sum(span)) == version }
    }
}

spec fn span(entry: Entry) -> Int {
  match entry {
    :version(_) => 1
    :later_fold(count) | :earlier_fold(count) => count
  }
}

fn folded(versions: [Version], page: Int) -> List<Entry> {
  proved require versions.size > 0
  claim accounts_for(result, versions) and result.size <= most_rows
  claim if versions.size <= most_rows {
    every entry in result { entry is :version(_) }
  }

  all = versions.map(version => Entry.version(version))
  if all.size <= most_rows { return all }

  root = all.size - 1
  from = 1 + page * page_size
  to = min(from + page_size, root)
  var entries: List<Entry> = [all[0]]
  if from > 1 { entries.push(:later_fold(from - 1)) }
  entries.extend(all[from..to])
  if to < root { entries.push(:earlier_fold(root - to)) }
  entries.push(all[root])
  entries
}

// `age` is how many seconds ago the song was touched. While one row is `sounding`, the rest are
// dim.
pub fn Stack.lay(self, edit air: Air, age: F32, sounding: Int?) {
  glided = smoothstep(0, gliding_seconds, age)
  dim_gully(edit air, glided)
  unrolled = smoothstep(gliding_seconds, opening_seconds, age) * F32(@rows.size)
  for i, row in @rows {
    telling = row.telling else continue
    brightness: F32 = if sounding is none or sounding == i { 1 } else { 0.35 }
    if i == 0 {
      lay_version(edit air, telling, between(@touched.lane, row.cell, glided), brightness)
    } else {
      lay_version(edit air, telling, row.cell, brightness * smoothstep(0, 1, unrolled - F32(i)))
    }
  }
}

// It's darkest down the middle, where the labels have to be read.
fn dim_gully(edit air: Air, strength: F32) {
  for column in 0..grid.columns {
    darkness = mix(0.93, 0.45, smoothstep(24, 40, abs(F32(column - middle_column))))
    for row in 0..grid.rows { air.tint(Cell { column, row }, ink, darkness * strength) }
  }
}

// A swapped tile casts its color down toward the one that it replaced.
fn lay_version(edit air: Air, telling: Telling, first: Cell, shown: F32) {
  for beat, tone in telling.song.tiles {
    color = tone_color(tone, beat, 0)
    air.tint(first.moved(beat, 0), color, shown)
    if telling.retelling?.loan?.beat == beat { air.tint(first.moved(beat, 1), color, shown * 0.28) }
  }
}

fn between(from: Cell, to: Cell, along: F32) -> Cell {
  grid.cell_at(from.center().mix(to.center(), along))
}
