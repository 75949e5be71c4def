import ./chronicle { Loan, Retelling }

fn handed_down() -> Chronicle {
  var chronicle = Chronicle()
  chronicle.ring_out(0, :jackhammer)
  chronicle.ring_out(0, :creek)
  chronicle.retell(1, Retelling { bird: 0, parent: 0 })
  chronicle.retell(2, Retelling { bird: 0, parent: 2 })
  chronicle.retell(4, Retelling {
    bird: 0,
    parent: 3,
    loan: Loan { beat: 0, from: 1, from_beat: 0 },
  })

  chronicle.retell(4, Retelling { bird: 0, parent: 4 })
  chronicle.retell(5, Retelling { bird: 1, parent: 4 })
  chronicle
}

test "a new version begins with each new tile and each new bird" {
  expect trace_back(handed_down(), 6) == [
    Version { first: 6, last: 6 },
    Version { first: 4, last: 4 },
    Version { first: 2, last: 3, times: 2 },
    Version { first: 0, last: 0 },
  ]
}

test "a machine and the creek have no ancestors" {
  id = each(0, 1)
  expect trace_back(handed_down(), id) == [Version { first: id, last: id }]
}
