// The words under the picture. They tell only of what has already been seen.
import ./rules/birds
import ./rules/calendar
import ./rules/chronicle { Chronicle, Telling }
import ./rules/song { Song }
import ./rules/timetable { Timetable }

const all_squares = Song(:jackhammer).count_from(:jackhammer)

pub fn date(day: Int) -> Text { "{calendar.season(day).title}, year {calendar.year(day)}" }

// How much of the jackhammer is left in the latest version that was sung from the mound.
fn orange_squares(chronicle: Chronicle, timetable: Timetable, seconds: F32) -> Int {
  latest = timetable.cues.last_where(cue => cue.start <= seconds) else panic("the creek is silent")
  sung: read Telling? = chronicle.tellings[..latest.id + 1].last_where(telling => {
    telling.song.sound == :jackhammer and telling.retelling?.bird == birds.elder(telling.day)
  })

  (sung?.song else Song(:jackhammer)).count_from(:jackhammer)
}

fn tally_of(left: Int) -> Text {
  "{left} of the jackhammer’s {all_squares} orange squares left"
}

pub const longest_tally = tally_of(all_squares)

pub fn tally(chronicle: Chronicle, timetable: Timetable, seconds: F32) -> Text {
  tally_of(orange_squares(chronicle, timetable, seconds))
}

fn has_begun_singing(chronicle: Chronicle, timetable: Timetable, seconds: F32, bird: Int) -> Bool {
  timetable.cues.any(cue => {
    cue.start <= seconds and chronicle.tellings[cue.id].retelling?.bird == bird
  })
}

// A day has one subject. The whistle takes the place of any other, and moss fills the days on which
// there's nothing else to tell. The crew's days and the birds' never overlap.
pub fn caption(chronicle: Chronicle, timetable: Timetable, seconds: F32) -> Text {
  about_whistle(chronicle, timetable.day)
    else about_crew(timetable, seconds)
    else about_birds(chronicle, timetable, seconds)
    else about_moss(chronicle, timetable, seconds)
}

fn elders_name(day: Int) -> Text { birds.name(birds.elder(day)) }

// How the sentence begins, on a day when the mound changes hands.
fn handover(day: Int) -> Text? {
  if birds.elder(day - 1) == birds.elder(day) { return none }
  "{elders_name(day - 1)} is gone. {elders_name(day)} takes the mound"
}

fn about_whistle(chronicle: Chronicle, day: Int) -> Text? {
  days_since = try [0, 1].first_where(ago => chronicle.rang_out(day - ago, :whistle) is not none)
  match (days_since, handover(day)) {
    (0, _) => "A visitor has come to whistle a tune. {elders_name(day)} listens."
    (_, none) => "{elders_name(day)} remembers the visitor’s whistle, and sings it back."
    (_, some(opening)) => "{opening}, and sings the visitor’s whistle."
  }
}

// The crew's two days, and the one after.
fn about_crew(timetable: Timetable, seconds: F32) -> Text? {
  day = timetable.day
  if day > calendar.crew_days { return none }
  elder = elders_name(day)
  if day == 0 {
    "A road crew has come to the gully. {elder} the lyrebird listens."
  } else if day == calendar.crew_days {
    "The road has gone quiet. {elder} has not."
  } else if seconds <= timetable.noon {
    "At dawn {elder} shakes his tail forward, and rehearses what he heard."
  } else {
    "The crew packs up and drives away. They forget a cone."
  }
}

// A young bird comes, learns, and then takes the mound, which leaves the log empty.
fn about_birds(chronicle: Chronicle, timetable: Timetable, seconds: F32) -> Text? {
  day = timetable.day
  bird = birds.youngster(day) else return "{try handover(day)}, and has never heard a machine."
  if day > birds.arrival_day(bird) {
    "{birds.name(bird)} learns the roadworks as {elders_name(day)} tells them."
  } else if has_begun_singing(chronicle, timetable, seconds, bird) {
    "{birds.name(bird)}, the newcomer, tries the reversing truck."
  } else {
    "A young bird, {birds.name(bird)}, has come to listen."
  }
}

fn about_moss(chronicle: Chronicle, timetable: Timetable, seconds: F32) -> Text {
  if orange_squares(chronicle, timetable, seconds) == 1 {
    "The jackhammer is green and rippling now, with one orange square left in it."
  } else {
    "Moss is taking the road. {elders_name(timetable.day)} keeps the machines running."
  }
}

pub table address_notice(has_unread_seed: Bool, has_unread_whistle: Bool) -> Str? {
  true  | true  => "The seed and the whistle in this address couldn’t be read."
  true  | false => "The seed in this address couldn’t be read."
  false | true  => "The whistle in this address couldn’t be read."
  false | false => none
}

// The day's latest swap, if there has been one.
pub fn news(chronicle: Chronicle, timetable: Timetable, seconds: F32) -> Text? {
  cue = try timetable.cues.last_where(cue => {
    cue.start <= seconds and chronicle.tellings[cue.id].retelling?.loan is not none
  })

  telling = chronicle.tellings[cue.id]
  retelling = try telling.retelling
  lender = chronicle.tellings[try retelling.loan?.from].song.sound
  "{birds.name(retelling.bird)} swaps a tile of the {telling.song.sound.title} for one from the {lender.title}."
}
