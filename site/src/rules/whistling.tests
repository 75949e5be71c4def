import ./stories { any_whistle, told_through, whistle_for }

test "the first copy is exact, and a young bird copies that morning's version" (seed: u32) {
  whistled = whistle_for(seed)
  tellings = told_through(60, seed: seed, whistled: whistled).tellings
  whistles = tellings.filter(told => told.song.sound == :whistle)
  expect whistles[1].song.tiles == whistled.tune.map(beat => beat.tone)
  for told in whistles[1..] {
    Retelling { bird, parent, .. } = told.retelling else panic("the visitor whistled again")
    lesson = tellings[parent]
    if bird == birds.elder(told.day) {
      expect lesson.day == told.day - 1 and (lesson.retelling?.bird else bird) == bird
    } else {
      expect lesson.day == told.day and lesson.retelling?.bird == bird - 1
    }
  }
}

fn expect_gradual_wear(seed: Int, whistled: Whistle) {
  notes = whistled.tune.count(beat => beat != :rest)
  tellings = told_through(whistled.day + 60, seed: seed, whistled: whistled).tellings
  for told in tellings.filter(told => told.song.sound == :whistle) {
    Retelling { bird, parent, loan } = told.retelling else continue
    (violet, before) = (told.song.count_from(:whistle), tellings[parent].song.count_from(:whistle))
    expect told.song.tiles.map(tone => tone == :rest) == whistled.tune.map(beat => beat == :rest)
    expect violet + told.song.count_from(:creek) + told.song.count_from(:rain) == notes
    expect violet == (if loan is none { before } else { max(before - 1, 1) })
    if bird != birds.elder(told.day) { continue }

    years = calendar.year(told.day) - calendar.year(whistled.day)
    if years <= 5 { expect violet * 2 > notes }
    if years <= 12 { expect violet > 1 }
    if years >= 20 { expect violet < notes }
    if years >= 30 { expect violet == 1 }
  }
}

test "violet goes first: over half is left five years on, and one tile thirty years on" {
  set_time_limit(120s)
  (day, notes) = (each(0..21), each(3..13))
  for seed in 0..10 {
    var rng = random.new(seed)
    expect_gradual_wear(seed * 1000 + day * 20 + notes, any_whistle(edit rng, day, notes))
  }
}

test "a whistle on the last day that takes one wears away like any other" (seed: u8) {
  set_time_limit(120s)
  var rng = random.new(seed)
  expect_gradual_wear(seed, any_whistle(edit rng, 999, 3 + seed % 10))
}

test "the whistle is swapped only now and then, and takes from both the creek and the rain" {
  var rng = random.new(1)
  tellings = told_through(100, seed: each(0..10), whistled: any_whistle(edit rng, 5, 12)).tellings
  copies = tellings.filter(told => told.song.sound == :whistle).filter_map(told => told.retelling)
  lenders = copies.filter_map(told => told.loan).map(loan => tellings[loan.from].song.sound)
  expect 11 < lenders.size < copies.size / 2
  expect lenders.has(:creek) and lenders.has(:rain)
}
