import ./stories { whistle_on }

const hammering = 0
const creek = 1
const first_copy = 2

// The first bird hears the jackhammer and the creek, and sings on the day that the second arrives.
fn first_summer() -> Chronicle {
  var chronicle = Chronicle()
  chronicle.ring_out(0, :jackhammer)
  chronicle.ring_out(0, :creek)
  chronicle.retell(4, Retelling { bird: 0, parent: hammering })
  chronicle
}

test "a bird swaps one tile for one of the creek's" {
  var chronicle = first_summer()
  loan = Loan { beat: 1, from: creek, from_beat: 2 }
  chronicle.retell(5, Retelling { bird: 0, parent: first_copy, loan })
  tiles = chronicle.tellings[3].song.tiles
  expect tiles[..4] == [:hammer, :spray, :hammer, :rest]
  expect tiles[4..] == Song(:jackhammer).tiles[4..]
}

test "a young bird can copy his elder, but not the machine that he never heard" {
  var chronicle = first_summer()
  expect chronicle.retell(5, Retelling { bird: 1, parent: hammering }) fails Refusal.never_heard
  chronicle.retell(5, Retelling { bird: 1, parent: first_copy })
  expect chronicle.tellings[3].song == Song(:jackhammer)
}

test "he can't borrow from a creek that ran before he came" {
  var chronicle = first_summer()
  loan = Loan { beat: 0, from: creek, from_beat: 0 }
  expect chronicle.retell(5, Retelling {
    bird: 1,
    parent: first_copy,
    loan,
  }) fails Refusal.never_heard
}

test "nobody sings after he has gone, or copies what hasn't sounded" {
  var chronicle = first_summer()
  expect chronicle.retell(8, Retelling { bird: 0, parent: first_copy }) fails Refusal.never_heard
  expect chronicle.retell(5, Retelling { bird: 0, parent: each(-1, 3) }) fails Refusal.never_heard
}

test "a tile can't be borrowed from a machine, or put on a rest" {
  var chronicle = first_summer()
  again = Retelling { bird: 0, parent: first_copy }
  from_machine = Retelling { ..again, loan: Loan { beat: 0, from: hammering, from_beat: 0 } }
  on_a_rest = Retelling { ..again, loan: Loan { beat: 3, from: creek, from_beat: 0 } }
  expect chronicle.retell(5, from_machine) fails Refusal.not_creek_or_rain
  expect chronicle.retell(5, on_a_rest) fails Refusal.spoils_the_song
}

test "the machines don't come back, and nor do the days" {
  var chronicle = first_summer()
  expect chronicle.ring_out(5, :truck) fails Refusal.crew_is_gone
  expect chronicle.ring_out(1, :truck) fails Refusal.out_of_order
}

test "only a bird who was there can copy the whistle itself, and only afterward" {
  var chronicle = first_summer()
  expect chronicle.retell(5, Retelling { bird: 0, parent: 3 }) fails Refusal.never_heard
  chronicle.hear_whistle(whistle_on(9))
  expect chronicle.retell(10, Retelling { bird: 2, parent: 3 }) fails Refusal.never_heard
  chronicle.retell(10, Retelling { bird: 1, parent: 3 })
  expect chronicle.tellings[4].song == Song.whistled(whistle_on(9).tune)
}

test "the whistle lends no tile to a machine's song" {
  var chronicle = first_summer()
  chronicle.hear_whistle(whistle_on(4))
  loan = Loan { beat: 0, from: 3, from_beat: 0 }
  expect chronicle.retell(5, Retelling {
    bird: 0,
    parent: first_copy,
    loan,
  }) fails Refusal.not_creek_or_rain
}

test "the visitor can't whistle twice, or on a day that's over" {
  var chronicle = first_summer()
  expect chronicle.hear_whistle(whistle_on(3)) fails Refusal.out_of_order
  chronicle.hear_whistle(whistle_on(4))
  expect chronicle.hear_whistle(whistle_on(each(4, 5))) fails Refusal.second_whistle
}
