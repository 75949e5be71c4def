import ./chronicle { Telling }
import ./stories { any_whistle, is_by_newcomer, told_through, whistle_for, whistle_on }

const year_thirty = 33

fn songs_by(chronicle: Chronicle, bird: Int, day: Int) -> Int {
  chronicle.ids_on(day).count(id => chronicle.tellings[id].retelling?.bird == bird)
}

test "by year thirty the jackhammer is green, with one orange square" (seed: u32) {
  chronicle = told_through(year_thirty + 20, seed: seed)
  late =
    chronicle.tellings.filter(told => told.day >= year_thirty and told.song.sound == :jackhammer)
  expect late.size > 20
  for telling in late {
    expect telling.song.count_from(:jackhammer) == 1
    expect telling.song.count_from(:creek) >= 10
  }
}

test "he sings at every dawn after the first, and most in winter" (seed: u32) {
  chronicle = told_through(12, seed: seed)
  counts = List.filled_by(13, day => songs_by(chronicle, birds.elder(day), day))
  expect counts == [0, 3, 6, 3, 2, 3, 6, 3, 2, 3, 6, 3, 2]
}

test "a bird who comes in summer listens for a day, and then copies that morning's songs" (
  seed: u32,
) {
  chronicle = told_through(7, seed: seed)
  expect [4, 5, 6, 7].map(day => songs_by(chronicle, 1, day)) == [0, 2, 2, 2]
  for telling in chronicle.tellings {
    if telling.retelling is some(retelling) and retelling.bird == 1 {
      lesson = chronicle.tellings[retelling.parent]
      expect lesson.day == telling.day and lesson.retelling?.bird == 0
    }
  }
}

test "tiles are swapped only now and then, and come from both the creek and the rain" {
  tellings = told_through(year_thirty, seed: each(0..10)).tellings
  retellings = tellings.filter_map(telling => telling.retelling)
  lenders = retellings.filter_map(told => told.loan).map(loan => tellings[loan.from].song.sound)
  expect lenders.size * 2 < retellings.size
  expect lenders.has(:creek) and lenders.has(:rain)
}

test "skipping ahead tells the same story as watching every day" (seed: u32) {
  var story = Story(seed)
  for day in 0..=20 { story.tell_through(day) }
  expect story.chronicle == told_through(20, seed: seed)
}

test "the song is still handed down after a thousand years" {
  chronicle = told_through(1003, seed: 7)
  expect songs_by(chronicle, birds.elder(1003), 1003) == 3
}

// Each sound that's kept, with who sang it, what he copied and what he swapped. A telling is named
// by its place in this list, so that it doesn't matter what lies between.
fn transcript(chronicle: Chronicle, is_kept: fn(Telling) -> Bool) -> List<Text> {
  var places = Map<Int, Int>(), lines = List<Text>()
  for id, telling in chronicle.tellings {
    if not is_kept(telling) { continue }
    places[id] = lines.size
    var line = "{telling.day} {telling.song.tiles.map(tone => tone.name).join(",")}"
    if telling.retelling is some(told) { line.add(" {told.bird} {places[told.parent]}") }
    if telling.retelling?.loan is some(loan) {
      line.add(" {loan.beat} {places[loan.from]} {loan.from_beat}")
    }

    lines.push(line)
  }

  lines
}

fn without_whistle(chronicle: Chronicle) -> List<Text> {
  transcript(chronicle, telling => telling.song.sound != :whistle)
}

fn fingerprint(lines: [Text]) -> u32 {
  var hash: u32 = 0
  for byte in lines.join("\n").bytes { hash = hash *% 31 +% u32(byte) }
  hash
}

fn without_first_tries(chronicle: Chronicle) -> List<Text> {
  transcript(chronicle, telling => not is_by_newcomer(telling))
}

// Links have been shared, so these numbers must never change.
test "a seed tells every song that it told before anyone could whistle" {
  stories = [0, 7, 999_999].map(seed => told_through(200, seed: seed))
  expect stories.map(told => fingerprint(without_first_tries(told)))
    == [132_246_255, 1_184_908_376, 1_901_408_656]
}

// Nor must these. The whistles come before, on and just before a young bird's first day.
test "a seed and a whistle tell every song that they told before a young bird had a first try" {
  links = [
    (7, whistle_on(5, tune: "103200312010")),
    (7, whistle_on(10, tune: "103200312010")),
    (0, whistle_on(9, tune: "111111111111")),
    (42, whistle_on(4, tune: "000010203000")),
  ]

  prints = links.map(((seed, whistled)) => {
    fingerprint(without_first_tries(told_through(200, seed: seed, whistled: whistled)))
  })

  expect prints == [1_228_478_582, 823_773_345, 3_073_784_630, 2_396_919_031]
}

test "a whistle changes no other song, swap or rain" (seed: u32, tune: u32) {
  expect without_whistle(told_through(60, seed: seed, whistled: whistle_for(tune)))
    == without_whistle(told_through(60, seed: seed))
}

test "the same seed and whistle tell the same story, whatever was whistled before" (
  seed: u32,
  tunes: List<u32?>,
  last: u32?,
) {
  var story = Story(seed)
  for tune in tunes[..min(tunes.size, 4)] {
    story.tell_through(story.days + 2)
    story = story.restarted_with(tune.map(number => whistle_for(number)))
  }

  (told, whistled) = (story.days, last.map(number => whistle_for(number)))
  story = story.restarted_with(whistled)
  expect story.days >= told
  expect story.chronicle == told_through(story.days - 1, seed: seed, whistled: whistled)
}

// A plain model of who makes each of a day's sounds, leaving out the water.
fn expected_order(whistle_day: Int, day: Int) -> List<Text> {
  (elder, songs) = (birds.elder(day), [2, 3, 6, 3][day % 4])
  var order = List<Text>()
  if day > 0 { order += List.filled(songs, "{elder} machine") }
  if day > whistle_day { order.push("{elder} whistle") }
  if birds.youngster(day) is some(young) and birds.youngster(day - 1) == young {
    order += List.filled(if songs == 2 { 1 } else { 2 }, "{young} machine")
    if day > whistle_day { order.push("{young} whistle") }
  } else if birds.youngster(day) is some(newcomer) and songs > 2 {
    order.push("{newcomer} machine")
  }

  if day < 2 { order += List.filled(3, "real machine") }
  if day == whistle_day { order.push("real whistle") }
  order
}

test "the whistle ends its day, and then each bird sings it once a day, after his machines" {
  var rng = random.new(1)
  whistle_day = each(0..21)
  chronicle = told_through(40, seed: whistle_day, whistled: any_whistle(edit rng, whistle_day, 7))
  for day in 0..=40 {
    heard = chronicle.ids_on(day).map(id => chronicle.tellings[id])
    order = heard[heard.count(told => told.song.sound.is_water)..].map(told => {
      who = told.retelling.map(copied => "{copied.bird}") else "real"
      "{who} {if told.song.sound.is_machine { "machine" } else { told.song.sound.title }}"
    })

    expect order == expected_order(whistle_day, day)
  }
}
