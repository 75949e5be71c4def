// Who is in the gully on each day. Birds are numbered by generation. Each spends a few years beside
// the bird before him, and then holds the mound himself.

const days_learning = 4
const days_on_mound = 6
const first_handover = 8

const names: List<Text> = [
  "Wattle", "Myrtle", "Bracken", "Sassafras", "Lichen", "Banksia", "Tussock", "Hazel", "Sedge",
]

pub fn name(bird: Int) -> Text {
  given = names[bird % names.size]
  if bird < names.size { given } else { "{given} {bird / names.size + 1}" }
}

pub fn arrival_day(bird: Int) -> Int { parting_day(bird) - days_on_mound - days_learning }

// The first day without him.
fn parting_day(bird: Int) -> Int { first_handover + bird * days_on_mound }

pub fn is_in_gully(bird: Int, day: Int) -> Bool {
  bird >= 0 and arrival_day(bird) <= day < parting_day(bird)
}

// The bird who holds the mound.
pub fn elder(day: Int) -> Int {
  if day < first_handover { 0 } else { (day - first_handover) / days_on_mound + 1 }
}

pub fn youngster(day: Int) -> Int? {
  next = elder(day) + 1
  if is_in_gully(next, day) { next } else { none }
}

// The birds who can hear on a day are just the ones that the picture is told to show.
pub proof fn listeners_are_the_birds_on_show(bird: Size, day: Size) {
  claim is_in_gully(bird, day) == (elder(day) == bird or youngster(day) == bird)
}

expect [0, 7, 8, 13, 14].map(elder) == [0, 0, 1, 1, 2]
expect [3, 4, 7, 8, 10].map(youngster) == [none, some(1), some(1), none, some(2)]
expect [0, 8, 9].map(name) == ["Wattle", "Sedge", "Wattle 2"]
