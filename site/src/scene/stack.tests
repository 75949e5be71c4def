import ./gully { Gully }

test "every page has the song and the machine, and the pages show each ancestor once, in order" {
  count = each(2..100)
  versions = List.filled_by(count, i => Version { first: i, last: i })
  var seen = List<Version>(), page = 0
  loop {
    entries = folded(versions, page)
    expect entries.size <= 26
    expect entries[0] == :version(versions[0])
      and entries.last() == Entry.version(versions[count - 1])
    for entry in entries[1..entries.size - 1] {
      match entry {
        :later_fold(hidden) => expect hidden == seen.size
        :version(version) => seen.push(version)
        :earlier_fold(hidden) => expect hidden == count - 2 - seen.size
      }
    }

    if not entries.any(entry => entry is :earlier_fold(_)) { break }
    page += 1
  }

  expect seen == versions[1..count - 1]
}

test "each beat of a stack lies on exactly one tile of the wall" {
  var tiles_in = Map<Cell, Int>()
  for tile in Gully().tiles { tiles_in.get_or_insert(tile.cell, 0) += 1 }
  for row in top_row..=bottom_row {
    for column in 51..70 { expect tiles_in.get(Cell { column, row }) == 1 }
  }
}
