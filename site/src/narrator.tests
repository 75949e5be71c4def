import ./rules/chronicle { Loan, Retelling }
import ./rules/stories { told_through, whistle_on }

// On day 5, Wattle takes a tile from the rain at 2 seconds, and Myrtle one from the creek at 3.5.
fn two_swaps() -> Chronicle {
  var chronicle = Chronicle()
  chronicle.ring_out(0, :jackhammer)
  chronicle.ring_out(5, :creek)
  chronicle.ring_out(5, :rain)
  from_rain = Loan { beat: 0, from: 2, from_beat: 0 }
  from_creek = Loan { beat: 1, from: 1, from_beat: 0 }
  chronicle.retell(5, Retelling { bird: 0, parent: 0, loan: from_rain })
  chronicle.retell(5, Retelling { bird: 1, parent: 3, loan: from_creek })
  chronicle
}

test "a swap is told once its song has begun" {
  chronicle = two_swaps()
  today = Timetable(chronicle, 5)
  expect news(chronicle, today, 1) is none
  expect news(chronicle, today, 2) == "Wattle swaps a tile of the jackhammer for one from the rain."
  expect news(chronicle, today, 4)
    == "Myrtle swaps a tile of the jackhammer for one from the creek."
}

test "the tally follows the bird on the mound, and not the one who's learning" {
  chronicle = two_swaps()
  expect [F32(1), 2, 4].map(at => orange_squares(chronicle, Timetable(chronicle, 5), at))
    == [13, 12, 12]
}

fn caption_at_noon(chronicle: Chronicle, day: Int) -> Text {
  today = Timetable(chronicle, day)
  caption(chronicle, today, today.noon)
}

test "the caption tells of the whistle on its day and the next, and is otherwise as it was" {
  whistle_day = each(0..21)
  (plain, told) = (told_through(30), told_through(30, whistled: whistle_on(whistle_day)))
  for day in 0..=30 {
    words = caption_at_noon(told, day)
    if day == whistle_day or day == whistle_day + 1 {
      expect words.contains("whistle") and words.contains(birds.name(birds.elder(day)))
    } else {
      expect words == caption_at_noon(plain, day)
    }
  }
}

test "it still tells of a handover on the day after the whistle" {
  expect caption_at_noon(told_through(8, whistled: whistle_on(7)), 8)
    == "Wattle is gone. Myrtle takes the mound, and sings the visitor’s whistle."
}

fn captions_on(chronicle: Chronicle, day: Int, moments: [F32]) -> List<Text> {
  moments.map(seconds => caption(chronicle, Timetable(chronicle, day), seconds))
}

test "a first try is told from when it begins until the end of its day" {
  // Myrtle's whistle puts it off by a turn.
  (whistle_day, start) = each<(Int?, F32)>((none, 11), (5, 12.5))
  told = told_through(11, whistled: whistle_day.map(day => whistle_on(day)))
  expect captions_on(told, 10, [0, start - 0.01])
    == List.filled(2, "A young bird, Bracken, has come to listen.")
  expect captions_on(told, 10, [start, start + 4, Timetable(told, 10).length])
    == List.filled(3, "Bracken, the newcomer, tries the reversing truck.")
  expect captions_on(told, 11, [0]) == ["Bracken learns the roadworks as Myrtle tells them."]
}

test "the whistle's captions hold all through a day with a first try" {
  (whistle_day, words) = each(
    (10, "A visitor has come to whistle a tune. Myrtle listens."),
    (9, "Myrtle remembers the visitor’s whistle, and sings it back."),
  )

  told = told_through(10, whistled: whistle_on(whistle_day))
  expect captions_on(told, 10, [0, 11, 12.5, 24]).all(shown => shown == words)
}

test "a bird who comes in summer is said to listen all day" {
  expect captions_on(told_through(16), 16, [0, 5, 15])
    == List.filled(3, "A young bird, Sassafras, has come to listen.")
}
