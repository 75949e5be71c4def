import ../rules/story { Story }
import ./fixtures { tone_shown_by }
import ./gully { Gully }

fn ribbons_on(seed: Int, day: Int) -> List<Ribbon> {
  var story = Story(seed)
  story.tell_through(day)
  ribbons_for(story.chronicle, Timetable(story.chronicle, day))
}

fn cells(ribbon: Ribbon) -> List<Cell> {
  List.filled_by(ribbon.telling.song.tiles.size, beat => ribbon.lane.moved(beat, 0))
}

test "a day's ribbons keep clear of each other, and have all landed by noon" (seed: u32, day: u8) {
  var story = Story(seed)
  story.tell_through(day)
  timetable = Timetable(story.chronicle, day)
  var taken = Set<Cell>()
  for ribbon in ribbons_for(story.chronicle, timetable) {
    expect ribbon.flown(ribbon.telling.song.tiles.size - 1, timetable.noon) >= 1
    for cell in cells(ribbon) {
      for down in -1..=2 {
        expect not taken.has(cell.moved(0, down))
        taken.add(cell.moved(0, down))
      }
    }
  }
}

test "each beat of a ribbon comes to rest on exactly one tile of the wall" {
  var tiles_in = Map<Cell, Int>()
  for tile in Gully().tiles { tiles_in.get_or_insert(tile.cell, 0) += 1 }
  ribbons = List.filled_by(14, day => day).flat_map(day => ribbons_on(1, day))
  expect Set.of(ribbons.map(ribbon => ribbon.lane)).size == 13
  for cell in ribbons.flat_map(cells) { expect tiles_in.get(cell) == 1 }
}

test "a bird's song sets out from his own beak, and nothing of it shows before then" {
  (bird, perch) = each((0, Perch.mound), (1, Perch.log))
  sung = ribbons_on(7, 5).first_where(hung => hung.telling.retelling?.bird == bird)
    else panic("he didn't sing")
  beak = grid.cell_at(perch.beak())
  var tints = Air()
  sung.fly(edit tints, [], sung.start - 0.01, 0)
  sung.lay(edit tints, sung.start - 0.01, 0, 1)
  expect tints == Air()
  sung.fly(edit tints, [], sung.start, 0)
  expect tone_shown_by(tints.over(beak, ink)) == sung.telling.song.tiles[0]
}
