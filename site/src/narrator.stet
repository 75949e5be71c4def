// The words under the picture. They tell only of what has already been seen.
import ./rules/birds
import ./rules/calendar
import ./rules/chronicle { Chronicle, Telling }
import ./rules/song { Song }
import ./rules/timetable { Timetable }

const all_squares = Song(:jackhammer).count_from(:jackhammer)

pub fn date(day: Int) -> Text { "{calendar.season(day).title}, year {calendar.year(day)}" }

// How much of the jackhammer is left in the latest version that was sung from the mound.
fn orange_squares(chronicle: Chronicle, timetable: Timetable, seconds: F32) -> Int {
  latest = timetable.cues.last_where(cue => cue.start <= seconds) else panic("the creek is silent")
  sung: read Telling? = chronicle.tellings[..latest.id + 1].last_where(telling => {
    telling.song.sound == :jackhammer and telling.retelling?.bird == birds.elder(telling.day)
  })

  (sung?.song else Song(:jackhammer)).count_from(:jackhammer)
}

fn tally_of(left: Int) -> Text {
  "{left} of the jackhammer’s {all_squares} orange squares left"
}

pub const longest_tally = tally_of(all_squares)

pub fn tally(chronicle: Chronicle, timetable: Timetable, seconds: F32) -> Text {
  tally_of(orange_squares(chronicle, timetable, seconds))
}

fn has_begun_singing(chronicle: Chronicle, timetable: Timetable, seconds: F32, bird: Int) -> Bool {
  timetable.cues.any(cue => {
    cue.start <= seconds and chronicle.tellings[cue.id].retelling?.bird == bird
  })
}

pub fn caption(chronicle: Chronicle, timetable: Timetable, seconds: F32) -> Text {
  day = timetable.day
  elder = birds.name(birds.elder(day))
  is_handover = birds.elder(day - 1) != birds.elder(day)
  if chronicle.rang_out(day, :whistle) is not none {
    return "A visitor has come to whistle a tune. {elder} listens."
  }

  if chronicle.rang_out(day - 1, :whistle) is not none {
    if not is_handover {
      return "{elder} remembers the visitor’s whistle, and sings it back."
    }

    return "{birds.name(birds.elder(day - 1))} is gone. {elder} takes the mound, and sings the visitor’s whistle."
  }

  if day == 0 {
    return "A road crew has come to the gully. {elder} the lyrebird listens."
  }

  if calendar.is_crew_here(day) {
    if seconds > timetable.noon {
      return "The crew packs up and drives away. They forget a cone."
    }

    return "At dawn {elder} shakes his tail forward, and rehearses what he heard."
  }

  if day == calendar.crew_days { return "The road has gone quiet. {elder} has not." }
  if is_handover {
    return "{birds.name(birds.elder(day - 1))} is gone. {elder} takes the mound, and has never heard a machine."
  }

  if birds.youngster(day) is some(bird) {
    if day == birds.arrival_day(bird) {
      if has_begun_singing(chronicle, timetable, seconds, bird) {
        return "{birds.name(bird)}, the newcomer, tries the reversing truck."
      }

      return "A young bird, {birds.name(bird)}, has come to listen."
    }

    return "{birds.name(bird)} learns the roadworks as {elder} tells them."
  }

  if orange_squares(chronicle, timetable, seconds) == 1 {
    return "The jackhammer is green and rippling now, with one orange square left in it."
  }

  "Moss is taking the road. {elder} keeps the machines running."
}

pub table address_notice(has_unread_seed: Bool, has_unread_whistle: Bool) -> Str? {
  true  | true  => "The seed and the whistle in this address couldn’t be read."
  true  | false => "The seed in this address couldn’t be read."
  false | true  => "The whistle in this address couldn’t be read."
  false | false => none
}

// The day's latest swap, if there has been one.
pub fn news(chronicle: Chronicle, timetable: Timetable, seconds: F32) -> Text? {
  cue = try timetable.cues.last_where(cue => {
    cue.start <= seconds and chronicle.tellings[cue.id].retelling?.loan is not none
  })

  telling = chronicle.tellings[cue.id]
  retelling = try telling.retelling
  lender = chronicle.tellings[try retelling.loan?.from].song.sound
  "{birds.name(retelling.bird)} swaps a tile of the {telling.song.sound.title} for one from the {lender.title}."
}
