test "a code has the day, and then a digit for each beat" {
  sent = from_code("5-103200312010") else panic("it wasn't read")
  expect sent.day == 5
  expect sent.tune.map(beat => beat.name).join(" ")
    == "low rest high middle rest rest high low middle rest low rest"
}

test "the first and the last day take a whistle, with three notes or twelve" {
  code = each("0-000010203000", "999-333333333333")
  expect from_code(code)?.code() == code
}

test "a code that's malformed or breaks the rules isn't read" {
  codes: List<Text> = [
    "5-100000000002", "5-1032", "5-103200312014", "-1-103200312010", "1000-103200312010", "", "5",
    "5-", "-103200312010", "103200312010", "5-1032003120100", "5-103200312010-", "+5-103200312010",
    " 5-103200312010", "5.0-103200312010", "5-10320031201/", "5-1032003120é",
    "18446744073709551621-103200312010",
  ]

  expect codes.filter(code => from_code(code) is not none) == []
}

test "any twelve beats on any day are read back, if they're in time and have three notes" (
  day: u16,
  digits: u32,
) {
  beats = List.filled_by(12, i => Int((digits >> (2 * i)) & 3))
  code = "{day % 1200}-{beats.map(beat => "{beat}").join("")}"
  is_allowed = day % 1200 <= 999 and beats.count(beat => beat > 0) >= 3
  expect from_code(code)?.code() == (if is_allowed { some(code) } else { none })
}

expect [Beat.rest, :low, :middle, :high].map(beat => beat.next()) == [:low, :middle, :high, :rest]
