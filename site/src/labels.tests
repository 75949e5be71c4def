import ./rules/chronicle { Loan, Retelling }
import ./rules/stories { whistle_on }

test "each version says who sang it, when, and what was new" {
  var chronicle = Chronicle()
  chronicle.ring_out(0, :jackhammer)
  chronicle.retell(1, Retelling { bird: 0, parent: 0 })
  chronicle.retell(5, Retelling { bird: 0, parent: 1 })
  chronicle.ring_out(6, :rain)
  chronicle.retell(6, Retelling {
    bird: 0,
    parent: 2,
    loan: Loan { beat: 0, from: 3, from_beat: 0 },
  })

  chronicle.retell(10, Retelling { bird: 1, parent: 4 })
  chronicle.ring_out(11, :creek)
  chronicle.retell(11, Retelling {
    bird: 2,
    parent: 5,
    loan: Loan { beat: 1, from: 6, from_beat: 0 },
  })

  lines = lineage.trace_back(chronicle, 7).map(version => {
    "{who_and_when(chronicle, version)}: {what_changed(chronicle, version)}"
  })

  expect lines == [
    "Bracken, year 8: learned, with a creek tile",
    "Myrtle, year 7: learned from Wattle",
    "Wattle, year 3: a tile from the rain",
    "Wattle, years 1–2: heard on the road",
    "The crew, year 1: the jackhammer",
  ]
  expect summary(chronicle, 7) == "5 retellings, 3 birds and 2 swaps away from the machine."
}

test "a whistle's line ends at the visitor" {
  var chronicle = Chronicle()
  chronicle.hear_whistle(whistle_on(5))
  chronicle.retell(6, Retelling { bird: 0, parent: 0 })
  chronicle.retell(6, Retelling { bird: 1, parent: 1 })
  lines = lineage.trace_back(chronicle, 2).map(version => {
    "{who_and_when(chronicle, version)}: {what_changed(chronicle, version)}"
  })

  expect lines == [
    "Myrtle, year 3: learned from Wattle",
    "Wattle, year 3: heard from the visitor",
    "The visitor, year 2: the whistle",
  ]
  expect summary(chronicle, 2) == "2 retellings, 2 birds and 0 swaps away from the whistle."
  expect chronicle.tellings[..2].map(title)
    == ["The whistle itself", "The whistle, as Wattle sings it"]
}
