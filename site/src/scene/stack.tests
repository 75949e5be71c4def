import shading { white }
import ../rules/song { Tone }
import ../rules/timetable { Timetable }
import ../rules/stories { told_through, whistle_on }
import ./fixtures { line_of, tone_shown_by }
import ./gully { Gully }

expect fold_middle * 100.0 == 50.4 and view_middle == 0.505

test "every page has the song and the machine, and the pages show each ancestor once, in order" {
  count = each(2..100)
  versions = List.filled_by(count, i => Version { first: i, last: i })
  var seen = List<Version>(), page = 0
  loop {
    entries = folded(versions, page)
    expect entries.size <= 26
    expect entries[0] == :version(versions[0])
      and entries.last() == Entry.version(versions[count - 1])
    for entry in entries[1..entries.size - 1] {
      match entry {
        :later_fold(hidden) => expect hidden == seen.size
        :version(version) => seen.push(version)
        :earlier_fold(hidden) => expect hidden == count - 2 - seen.size
      }
    }

    if not entries.any(entry => entry is :earlier_fold(_)) { break }
    page += 1
  }

  expect seen == versions[1..count - 1]
}

test "each beat of a stack lies on exactly one tile of the wall" {
  var tiles_in = Map<Cell, Int>()
  for tile in Gully().tiles { tiles_in.get_or_insert(tile.cell, 0) += 1 }
  for row in top..=bottom {
    for column in 51..70 { expect tiles_in.get(Cell { column, row }) == 1 }
  }
}

// The rows down the middle of the wall that have a song on them, with a cell more on each side.
fn rows_shown(shown: Stack, sounding: Int? = none) -> List<List<Tone?>> {
  var tints = Air()
  shown.lay(edit tints, opening_seconds, sounding)
  margin = match shown.beats {
    19 => 50
    12 => 53
    else => 54
  }

  rows = List.filled_by(grid.rows, row => {
    List.filled_by(
      shown.beats + 2,
      i => tone_shown_by(tints.over(Cell { column: margin + i, row }, white)),
    )
  })

  rows.filter(row => row.any(tone => tone is not none and tone != :rest))
}

fn between_rests(tiles: [Tone]) -> List<Tone?> {
  List.filled_by(tiles.size + 2, i => some(tiles.get(i - 1) else :rest))
}

fn expect_every_page_drawn(told: Chronicle, sung: Ribbon) {
  line = line_of(told, sung.id).map(tiles => between_rests(tiles))
  if line.size <= 26 {
    expect rows_shown(Stack(told, sung, 0)) == line
    return
  }

  root = line.size - 1
  for page, middle in line[1..root].chunks(22).list() {
    expect rows_shown(Stack(told, sung, page)) == line[..1] + middle + line[root..]
  }
}

test "any song's ancestors are drawn straight beneath it, on every page" (seed: u32, day: u8) {
  set_time_limit(120s)
  told = told_through(day, seed: seed)
  for sung in ribbon.ribbons_for(told, Timetable(told, day)) { expect_every_page_drawn(told, sung) }
}

test "so are a whistle's" (seed: u32, whistle_day: u8, days_on: u8) {
  set_time_limit(120s)
  day = Int(whistle_day) + days_on
  told = told_through(day, seed: seed, whistled: whistle_on(whistle_day))
  for sung in ribbon.ribbons_for(told, Timetable(told, day)) {
    if sung.telling.song.sound == :whistle { expect_every_page_drawn(told, sung) }
  }
}

test "a jackhammer's ancestors are still all drawn after two centuries" {
  told = told_through(203)
  sung = ribbon.ribbons_for(told, Timetable(told, 203))
      .first_where(sung => sung.telling.song.sound == :jackhammer)
    else panic("he didn't sing it")
  expect line_of(told, sung.id).size > 4 * 22
  expect_every_page_drawn(told, sung)
}

test "while an ancestor is played aloud, its row is the only bright one" {
  told = told_through(9)
  sung = ribbon.ribbons_for(told, Timetable(told, 9))[1]
  line = line_of(told, sung.id)
  expect line.size > 5
  for row, tiles in line {
    expect rows_shown(Stack(told, sung, 0), sounding: row) == [between_rests(tiles)]
  }
}
