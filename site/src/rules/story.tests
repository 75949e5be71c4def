const year_thirty = 33

fn told_through(seed: Int, day: Int) -> Chronicle {
  var story = Story(seed)
  story.tell_through(day)
  story.chronicle
}

fn songs_by(chronicle: Chronicle, bird: Int, day: Int) -> Int {
  chronicle.ids_on(day).count(id => chronicle.tellings[id].retelling?.bird == bird)
}

test "by year thirty the jackhammer is green, with one orange square" (seed: u32) {
  chronicle = told_through(seed, year_thirty + 20)
  late =
    chronicle.tellings.filter(told => told.day >= year_thirty and told.song.sound == :jackhammer)
  expect late.size > 20
  for telling in late {
    expect telling.song.count_from(:jackhammer) == 1
    expect telling.song.count_from(:creek) >= 10
  }
}

test "he sings at every dawn after the first, and most in winter" (seed: u32) {
  chronicle = told_through(seed, 12)
  counts = List.filled_by(13, day => songs_by(chronicle, birds.elder(day), day))
  expect counts == [0, 3, 6, 3, 2, 3, 6, 3, 2, 3, 6, 3, 2]
}

test "a young bird listens for a day, and then copies that morning's songs" (seed: u32) {
  chronicle = told_through(seed, 7)
  expect [4, 5, 6, 7].map(day => songs_by(chronicle, 1, day)) == [0, 2, 2, 2]
  for telling in chronicle.tellings {
    if telling.retelling is some(retelling) and retelling.bird == 1 {
      lesson = chronicle.tellings[retelling.parent]
      expect lesson.day == telling.day and lesson.retelling?.bird == 0
    }
  }
}

test "tiles are swapped only now and then, and come from both the creek and the rain" {
  tellings = told_through(each(0..10), year_thirty).tellings
  retellings = tellings.filter_map(telling => telling.retelling)
  lenders = retellings.filter_map(told => told.loan).map(loan => tellings[loan.from].song.sound)
  expect lenders.size * 2 < retellings.size
  expect lenders.has(:creek) and lenders.has(:rain)
}

test "skipping ahead tells the same story as watching every day" (seed: u32) {
  var story = Story(seed)
  for day in 0..=20 { story.tell_through(day) }
  expect story.chronicle == told_through(seed, 20)
}

test "the song is still handed down after a thousand years" {
  chronicle = told_through(7, 1003)
  expect songs_by(chronicle, birds.elder(1003), 1003) == 3
}

// Every sound but the whistle, with who sang it, what he copied and what he swapped. A telling is
// named by its place in this list, so that it doesn't matter what lies between.
fn without_whistle(chronicle: Chronicle) -> List<Text> {
  var places = Map<Int, Int>(), lines = List<Text>()
  for id, telling in chronicle.tellings {
    if telling.song.sound == :whistle { continue }
    places[id] = lines.size
    var line = "{telling.day} {telling.song.tiles.map(tone => tone.name).join(",")}"
    if telling.retelling is some(told) { line.add(" {told.bird} {places[told.parent]}") }
    if telling.retelling?.loan is some(loan) {
      line.add(" {loan.beat} {places[loan.from]} {loan.from_beat}")
    }

    lines.push(line)
  }

  lines
}

fn fingerprint(lines: [Text]) -> u32 {
  var hash: u32 = 0
  for byte in lines.join("\n").bytes { hash = hash *% 31 +% u32(byte) }
  hash
}

// Links have been shared, so these numbers must never change.
test "a seed tells the story that it told before anyone could whistle" {
  expect [0, 7, 999_999].map(seed => fingerprint(without_whistle(told_through(seed, 200))))
    == [132_246_255, 1_184_908_376, 1_901_408_656]
}
