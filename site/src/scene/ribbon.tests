import ../rules/stories { told_through, whistle_on }
import ./fixtures { moment_of, noon_of, seen_in_flight, tone_shown_by }
import ./gully { Gully }

fn cells(ribbon: Ribbon) -> List<Cell> {
  List.filled_by(ribbon.telling.song.tiles.size, beat => ribbon.lane.moved(beat, 0))
}

fn expect_clear_and_landed(told: Chronicle, day: Int) {
  timetable = Timetable(told, day)
  var taken = Set<Cell>()
  for ribbon in ribbons_for(told, timetable) {
    expect ribbon.flown(ribbon.telling.song.tiles.size - 1, timetable.noon) >= 1
    for cell in cells(ribbon) {
      for down in -1..=2 {
        expect not taken.has(cell.moved(0, down))
        taken.add(cell.moved(0, down))
      }
    }
  }
}

test "a day's ribbons keep clear of each other, and have all landed by noon" (seed: u32, day: u8) {
  expect_clear_and_landed(told_through(day, seed: seed), day)
}

test "so do they with a whistle, which moves no other ribbon" {
  (whistle_day, seed) = (each(0..21), each(0..4))
  plain = told_through(40, seed: seed)
  told = told_through(40, seed: seed, whistled: whistle_on(whistle_day))
  for day in 0..=40 {
    expect_clear_and_landed(told, day)
    others =
      ribbons_for(told, Timetable(told, day)).filter(sung => sung.telling.song.sound != :whistle)
    expect others.map(sung => sung.lane)
      == ribbons_for(plain, Timetable(plain, day)).map(sung => sung.lane)
  }
}

test "the whistle itself rises from the wall's bottom edge" {
  whistled = noon_of(5, whistled: whistle_on(5)).ribbons.last() else panic("the day is silent")
  rows = List.filled_by(12, tick => {
    whistled.fliers([], whistled.start + F32(tick) / 10)[0].cell.row
  })

  expect rows[0] == grid.rows - 1 and rows.reversed() == rows.sorted() and rows[11] < 32
}

test "each beat of a ribbon comes to rest on exactly one tile of the wall" {
  var tiles_in = Map<Cell, Int>()
  for tile in Gully().tiles { tiles_in.get_or_insert(tile.cell, 0) += 1 }
  ribbons = List.filled_by(14, day => day).flat_map(day => noon_of(day, seed: 1).ribbons)
    + [0, 5].flat_map(day => noon_of(day, whistled: whistle_on(0)).ribbons)
  expect Set.of(ribbons.map(ribbon => ribbon.lane)).size == 15
  for cell in ribbons.flat_map(cells) { expect tiles_in.get(cell) == 1 }
}

test "a bird's song sets out from his own beak, and nothing of it shows before then" {
  (day, bird, perch) = each((5, 0, Perch.mound), (5, 1, Perch.log), (10, 2, Perch.log))
  sung = noon_of(day).ribbons.first_where(hung => hung.telling.retelling?.bird == bird)
    else panic("he didn't sing")
  beak = grid.cell_at(perch.beak())
  var tints = Air()
  sung.fly(edit tints, [], sung.start - 0.01, 0)
  sung.lay(edit tints, sung.start - 0.01, 0, 1)
  expect tints == Air()
  sung.fly(edit tints, [], sung.start, 0)
  expect tone_shown_by(tints.over(beak, ink)) == sung.telling.song.tiles[0]
}

// A plain model of a touch: it tries the cell itself, then its sides, and then its corners.
fn song_reached(seen: [(Cell, Int)], touched: Cell) -> Int? {
  rings: List<List<(Int, Int)>> = [
    [(0, 0)],
    [(1, 0), (-1, 0), (0, 1), (0, -1)],
    [(1, 1), (1, -1), (-1, 1), (-1, -1)],
  ]

  for ring in rings {
    there = seen.filter(tile => ring.any(step => touched.moved(step.0, step.1) == tile.0))
    if there.map(tile => tile.1).max() is some(latest) { return latest }
  }

  none
}

test "all morning, a touch reaches the nearest flying tile that's next to it, and no further" {
  set_time_limit(120s)
  moments = [1, 6, 10].flat_map(day => List.filled_by(150, tick => moment_of(day, F32(tick) / 10)))
  var contests = 0
  for moment in moments {
    seen = seen_in_flight(moment)
    for (cell, id) in seen {
      for i in 0..25 {
        touched = cell.moved(i % 5 - 2, i / 5 - 2)
        opened = flying_near(touched, moment.ribbons, moment.seconds)?.id
        expect opened == song_reached(seen, touched)
        if opened != id and song_reached([(cell, id)], touched) == id { contests += 1 }
      }
    }
  }

  expect contests > 0
}

test "a borrowed tile opens the creek or the rain, even before the bird begins" {
  var lenders = Set<Sound>(), early = 0
  for day in 2..20 {
    ribbons = noon_of(day).ribbons
    for sung in ribbons {
      loan = sung.telling.retelling?.loan else continue
      lender = ribbons.first_where(other => other.id == loan.from) else panic("nobody lent it")
      seconds = sung.sounds_at(loan.beat) - borrowing + 0.001
      expect flying_near(lender.lane.moved(loan.from_beat, 0), ribbons, seconds) == lender
      lenders.add(lender.telling.song.sound)
      if seconds < sung.start { early += 1 }
    }
  }

  expect lenders.size == 2 and early > 0
}
