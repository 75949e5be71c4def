import ./stories { told_through, whistle_on }

const year_thirty = 33

fn songs_by(chronicle: Chronicle, bird: Int, day: Int) -> Int {
  chronicle.ids_on(day).count(id => chronicle.tellings[id].retelling?.bird == bird)
}

test "by year thirty the jackhammer is green, with one orange square" (seed: u32) {
  chronicle = told_through(year_thirty + 20, seed: seed)
  late =
    chronicle.tellings.filter(told => told.day >= year_thirty and told.song.sound == :jackhammer)
  expect late.size > 20
  for telling in late {
    expect telling.song.count_from(:jackhammer) == 1
    expect telling.song.count_from(:creek) >= 10
  }
}

test "he sings at every dawn after the first, and most in winter" (seed: u32) {
  chronicle = told_through(12, seed: seed)
  counts = List.filled_by(13, day => songs_by(chronicle, birds.elder(day), day))
  expect counts == [0, 3, 6, 3, 2, 3, 6, 3, 2, 3, 6, 3, 2]
}

test "a bird who comes in summer listens for a day, and then copies that morning's songs" (
  seed: u32,
) {
  chronicle = told_through(7, seed: seed)
  expect [4, 5, 6, 7].map(day => songs_by(chronicle, 1, day)) == [0, 2, 2, 2]
  for telling in chronicle.tellings {
    if telling.retelling is some(retelling) and retelling.bird == 1 {
      lesson = chronicle.tellings[retelling.parent]
      expect lesson.day == telling.day and lesson.retelling?.bird == 0
    }
  }
}

// Its singer was nowhere in the gully the day before.
fn is_by_newcomer(telling: Telling) -> Bool {
  telling.retelling is some(told) and not birds.is_in_gully(told.bird, telling.day - 1)
}

test "a bird who comes in winter tries the mound's last truck exactly, and nobody copies that" (
  seed: u32,
  tune: u32?,
) {
  tellings =
    told_through(60, seed: seed, whistled: tune.map(number => whistle_for(number))).tellings
  tries = tellings.filter(is_by_newcomer)
  expect tries.map(told => (told.day, told.retelling?.bird else -1))
    == [(10, 2), (22, 4), (34, 6), (46, 8), (58, 10)]
  for told in tries {
    Retelling { bird, parent, loan } = told.retelling else panic("nobody sang it")
    last_on_mound = tellings.find_last_where(sung => {
      sung.day == told.day and sung.song.sound == :truck and sung.retelling?.bird == bird - 1
    })

    expect last_on_mound == parent and told.song == tellings[parent].song and loan is none
  }

  for told in tellings.filter_map(telling => telling.retelling) {
    expect not is_by_newcomer(tellings[told.parent])
  }
}

test "tiles are swapped only now and then, and come from both the creek and the rain" {
  tellings = told_through(year_thirty, seed: each(0..10)).tellings
  retellings = tellings.filter_map(telling => telling.retelling)
  lenders = retellings.filter_map(told => told.loan).map(loan => tellings[loan.from].song.sound)
  expect lenders.size * 2 < retellings.size
  expect lenders.has(:creek) and lenders.has(:rain)
}

test "skipping ahead tells the same story as watching every day" (seed: u32) {
  var story = Story(seed)
  for day in 0..=20 { story.tell_through(day) }
  expect story.chronicle == told_through(20, seed: seed)
}

test "the song is still handed down after a thousand years" {
  chronicle = told_through(1003, seed: 7)
  expect songs_by(chronicle, birds.elder(1003), 1003) == 3
}

// Each sound that's kept, with who sang it, what he copied and what he swapped. A telling is named
// by its place in this list, so that it doesn't matter what lies between.
fn transcript(chronicle: Chronicle, is_kept: fn(Telling) -> Bool) -> List<Text> {
  var places = Map<Int, Int>(), lines = List<Text>()
  for id, telling in chronicle.tellings {
    if not is_kept(telling) { continue }
    places[id] = lines.size
    var line = "{telling.day} {telling.song.tiles.map(tone => tone.name).join(",")}"
    if telling.retelling is some(told) { line.add(" {told.bird} {places[told.parent]}") }
    if telling.retelling?.loan is some(loan) {
      line.add(" {loan.beat} {places[loan.from]} {loan.from_beat}")
    }

    lines.push(line)
  }

  lines
}

fn without_whistle(chronicle: Chronicle) -> List<Text> {
  transcript(chronicle, telling => telling.song.sound != :whistle)
}

fn fingerprint(lines: [Text]) -> u32 {
  var hash: u32 = 0
  for byte in lines.join("\n").bytes { hash = hash *% 31 +% u32(byte) }
  hash
}

fn without_first_tries(chronicle: Chronicle) -> List<Text> {
  transcript(chronicle, telling => not is_by_newcomer(telling))
}

// Links have been shared, so these numbers must never change.
test "a seed tells every song that it told before anyone could whistle" {
  stories = [0, 7, 999_999].map(seed => told_through(200, seed: seed))
  expect stories.map(told => fingerprint(without_first_tries(told)))
    == [132_246_255, 1_184_908_376, 1_901_408_656]
}

// Nor must these. The whistles come before, on and just before a young bird's first day.
test "a seed and a whistle tell every song that they told before a young bird had a first try" {
  links = [
    (7, whistle_on(5, tune: "103200312010")),
    (7, whistle_on(10, tune: "103200312010")),
    (0, whistle_on(9, tune: "111111111111")),
    (42, whistle_on(4, tune: "000010203000")),
  ]

  prints = links.map(((seed, whistled)) => {
    fingerprint(without_first_tries(told_through(200, seed: seed, whistled: whistled)))
  })

  expect prints == [1_228_478_582, 823_773_345, 3_073_784_630, 2_396_919_031]
}

// A tune of so many notes, which fall on any beats.
fn any_whistle(edit rng: Rng, day: Int, notes: Int) -> Whistle {
  var digits = List.filled_by(12, beat => if beat < notes { "{rng.between(1, 3)}" } else { "0" })
  rng.shuffle(edit digits)
  whistle_on(day, tune: digits.join(""))
}

// The seasons and the birds come round every twelve days, so these days are of every kind.
fn whistle_for(seed: Int) -> Whistle {
  var rng = random.new(seed)
  (day, notes) = (rng.between(0, 20), rng.between(3, 12))
  any_whistle(edit rng, day, notes)
}

test "a whistle changes no other song, swap or rain" (seed: u32, tune: u32) {
  expect without_whistle(told_through(60, seed: seed, whistled: whistle_for(tune)))
    == without_whistle(told_through(60, seed: seed))
}

test "the same seed and whistle tell the same story, whatever was whistled before" (
  seed: u32,
  tunes: List<u32?>,
  last: u32?,
) {
  var story = Story(seed)
  for tune in tunes[..min(tunes.size, 4)] {
    story.tell_through(story.days + 2)
    story = story.restarted_with(tune.map(number => whistle_for(number)))
  }

  (told, whistled) = (story.days, last.map(number => whistle_for(number)))
  story = story.restarted_with(whistled)
  expect story.days >= told
  expect story.chronicle == told_through(story.days - 1, seed: seed, whistled: whistled)
}

// A plain model of who makes each of a day's sounds, leaving out the water.
fn expected_order(whistle_day: Int, day: Int) -> List<Text> {
  (elder, songs) = (birds.elder(day), [2, 3, 6, 3][day % 4])
  var order = List<Text>()
  if day > 0 { order += List.filled(songs, "{elder} machine") }
  if day > whistle_day { order.push("{elder} whistle") }
  if birds.youngster(day) is some(young) and birds.youngster(day - 1) == young {
    order += List.filled(if songs == 2 { 1 } else { 2 }, "{young} machine")
    if day > whistle_day { order.push("{young} whistle") }
  } else if birds.youngster(day) is some(newcomer) and songs > 2 {
    order.push("{newcomer} machine")
  }

  if day < 2 { order += List.filled(3, "real machine") }
  if day == whistle_day { order.push("real whistle") }
  order
}

test "the whistle ends its day, and then each bird sings it once a day, after his machines" {
  var rng = random.new(1)
  whistle_day = each(0..21)
  chronicle = told_through(40, seed: whistle_day, whistled: any_whistle(edit rng, whistle_day, 7))
  for day in 0..=40 {
    heard = chronicle.ids_on(day).map(id => chronicle.tellings[id])
    order = heard[heard.count(told => told.song.sound.is_water)..].map(told => {
      who = told.retelling.map(copied => "{copied.bird}") else "real"
      "{who} {if told.song.sound.is_machine { "machine" } else { told.song.sound.title }}"
    })

    expect order == expected_order(whistle_day, day)
  }
}

test "the first copy is exact, and a young bird copies that morning's version" (seed: u32) {
  whistled = whistle_for(seed)
  tellings = told_through(60, seed: seed, whistled: whistled).tellings
  whistles = tellings.filter(told => told.song.sound == :whistle)
  expect whistles[1].song.tiles == whistled.tune.map(beat => beat.tone)
  for told in whistles[1..] {
    Retelling { bird, parent, .. } = told.retelling else panic("the visitor whistled again")
    lesson = tellings[parent]
    if bird == birds.elder(told.day) {
      expect lesson.day == told.day - 1 and (lesson.retelling?.bird else bird) == bird
    } else {
      expect lesson.day == told.day and lesson.retelling?.bird == bird - 1
    }
  }
}

fn expect_gradual_wear(seed: Int, whistled: Whistle) {
  notes = whistled.tune.count(beat => beat != :rest)
  tellings = told_through(whistled.day + 60, seed: seed, whistled: whistled).tellings
  for told in tellings.filter(told => told.song.sound == :whistle) {
    Retelling { bird, parent, loan } = told.retelling else continue
    (violet, before) = (told.song.count_from(:whistle), tellings[parent].song.count_from(:whistle))
    expect told.song.tiles.map(tone => tone == :rest) == whistled.tune.map(beat => beat == :rest)
    expect violet + told.song.count_from(:creek) + told.song.count_from(:rain) == notes
    expect violet == (if loan is none { before } else { max(before - 1, 1) })
    if bird != birds.elder(told.day) { continue }

    years = calendar.year(told.day) - calendar.year(whistled.day)
    if years <= 5 { expect violet * 2 > notes }
    if years <= 12 { expect violet > 1 }
    if years >= 20 { expect violet < notes }
    if years >= 30 { expect violet == 1 }
  }
}

test "violet goes first: over half is left five years on, and one tile thirty years on" {
  set_time_limit(120s)
  (day, notes) = (each(0..21), each(3..13))
  for seed in 0..10 {
    var rng = random.new(seed)
    expect_gradual_wear(seed * 1000 + day * 20 + notes, any_whistle(edit rng, day, notes))
  }
}

test "a whistle on the last day that takes one wears away like any other" (seed: u8) {
  set_time_limit(120s)
  var rng = random.new(seed)
  expect_gradual_wear(seed, any_whistle(edit rng, 999, 3 + seed % 10))
}

test "the whistle is swapped only now and then, and takes from both the creek and the rain" {
  var rng = random.new(1)
  tellings = told_through(100, seed: each(0..10), whistled: any_whistle(edit rng, 5, 12)).tellings
  copies = tellings.filter(told => told.song.sound == :whistle).filter_map(told => told.retelling)
  lenders = copies.filter_map(told => told.loan).map(loan => tellings[loan.from].song.sound)
  expect 11 < lenders.size < copies.size / 2
  expect lenders.has(:creek) and lenders.has(:rain)
}
