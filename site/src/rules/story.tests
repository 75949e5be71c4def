const year_thirty = 33

fn told_through(seed: Int, day: Int) -> Chronicle {
  var story = Story(seed)
  story.tell_through(day)
  story.chronicle
}

fn songs_by(chronicle: Chronicle, bird: Int, day: Int) -> Int {
  chronicle.ids_on(day).count(id => chronicle.tellings[id].retelling?.bird == bird)
}

test "by year thirty the jackhammer is green, with one orange square" (seed: u32) {
  chronicle = told_through(seed, year_thirty + 20)
  late =
    chronicle.tellings.filter(told => told.day >= year_thirty and told.song.sound == :jackhammer)
  expect late.size > 20
  for telling in late {
    expect telling.song.count_from(:jackhammer) == 1
    expect telling.song.count_from(:creek) >= 10
  }
}

test "he sings at every dawn after the first, and most in winter" (seed: u32) {
  chronicle = told_through(seed, 12)
  counts = List.filled_by(13, day => songs_by(chronicle, birds.elder(day), day))
  expect counts == [0, 3, 6, 3, 2, 3, 6, 3, 2, 3, 6, 3, 2]
}

test "a young bird listens for a day, and then copies that morning's songs" (seed: u32) {
  chronicle = told_through(seed, 7)
  expect [4, 5, 6, 7].map(day => songs_by(chronicle, 1, day)) == [0, 2, 2, 2]
  for telling in chronicle.tellings {
    if telling.retelling is some(retelling) and retelling.bird == 1 {
      lesson = chronicle.tellings[retelling.parent]
      expect lesson.day == telling.day and lesson.retelling?.bird == 0
    }
  }
}

test "tiles are swapped only now and then, and come from both the creek and the rain" {
  tellings = told_through(each(0..10), year_thirty).tellings
  retellings = tellings.filter_map(telling => telling.retelling)
  lenders = retellings.filter_map(told => told.loan).map(loan => tellings[loan.from].song.sound)
  expect lenders.size * 2 < retellings.size
  expect lenders.has(:creek) and lenders.has(:rain)
}

test "skipping ahead tells the same story as watching every day" (seed: u32) {
  var story = Story(seed)
  for day in 0..=20 { story.tell_through(day) }
  expect story.chronicle == told_through(seed, 20)
}

test "the song is still handed down after a thousand years" {
  chronicle = told_through(7, 1003)
  expect songs_by(chronicle, birds.elder(1003), 1003) == 3
}
