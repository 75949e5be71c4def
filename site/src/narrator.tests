import ./rules/chronicle { Loan, Retelling }

// On day 5, Wattle takes a tile from the rain at 2 seconds, and Myrtle one from the creek at 3.5.
fn two_swaps() -> Chronicle {
  var chronicle = Chronicle()
  chronicle.ring_out(0, :jackhammer)
  chronicle.ring_out(5, :creek)
  chronicle.ring_out(5, :rain)
  from_rain = Loan { beat: 0, from: 2, from_beat: 0 }
  from_creek = Loan { beat: 1, from: 1, from_beat: 0 }
  chronicle.retell(5, Retelling { bird: 0, parent: 0, loan: from_rain })
  chronicle.retell(5, Retelling { bird: 1, parent: 3, loan: from_creek })
  chronicle
}

test "a swap is told once its song has begun" {
  chronicle = two_swaps()
  today = Timetable(chronicle, 5)
  expect news(chronicle, today, 1) is none
  expect news(chronicle, today, 2) == "Wattle swaps a tile of the jackhammer for one from the rain."
  expect news(chronicle, today, 4)
    == "Myrtle swaps a tile of the jackhammer for one from the creek."
}

test "the tally follows the bird on the mound, and not the one who's learning" {
  chronicle = two_swaps()
  expect [F32(1), 2, 4].map(at => orange_squares(chronicle, Timetable(chronicle, 5), at))
    == [13, 12, 12]
}
