// The words for a ribbon, and for each version in a stack of ancestors.
import ./rules/birds
import ./rules/calendar
import ./rules/chronicle { Chronicle, Telling }
import ./rules/lineage { Version }
import ./rules/song { Song }

// Who began a song that the birds hand down.
table Origin | maker: Str    | noun: Str | first_lesson: Str {
  crew       | "The crew"    | "machine" | "heard on the road"
  visitor    | "The visitor" | "whistle" | "heard from the visitor"
}

fn origin_of(song: Song) -> Origin {
  if song.sound == :whistle { :visitor } else { :crew }
}

pub fn title(telling: Telling) -> Text {
  sound = telling.song.sound.title
  retelling = telling.retelling else return "The {sound} itself"
  "The {sound}, as {birds.name(retelling.bird)} sings it"
}

pub fn summary(chronicle: Chronicle, id: Int) -> Text {
  versions = lineage.trace_back(chronicle, id)
  if versions.size == 1 { return "It has no ancestors. This is where a song begins." }
  retellings = versions.filter_map(version => chronicle.tellings[version.first].retelling)
  times = (versions.sum(version => version.times) - 1).with_noun("retelling", "retellings")
  singers = Set.of(retellings.map(told => told.bird)).size.with_noun("bird", "birds")
  swaps = retellings.count(told => told.loan is not none).with_noun("swap", "swaps")
  origin = origin_of(chronicle.tellings[id].song)
  "{times}, {singers} and {swaps} away from the {origin.noun}."
}

pub fn who_and_when(chronicle: Chronicle, version: Version) -> Text {
  telling = chronicle.tellings[version.first]
  (from, to) = (calendar.year(telling.day), calendar.year(chronicle.tellings[version.last].day))
  years = if from == to { "year {from}" } else { "years {from}–{to}" }
  if telling.retelling is some(retelling) { return "{birds.name(retelling.bird)}, {years}" }
  if telling.song.sound.is_water { return "The gully, {years}" }
  "{origin_of(telling.song).maker}, {years}"
}

pub fn what_changed(chronicle: Chronicle, version: Version) -> Text {
  telling = chronicle.tellings[version.first]
  retelling = telling.retelling else return "the {telling.song.sound.title}"
  teacher = chronicle.tellings[retelling.parent].retelling?.bird
  if retelling.loan is some(loan) {
    lender = chronicle.tellings[loan.from].song.sound.title
    return if teacher == retelling.bird {
      "a tile from the {lender}"
    } else {
      "learned, with a {lender} tile"
    }
  }

  if teacher is some(bird) { return "learned from {birds.name(bird)}" }
  origin_of(telling.song).first_lesson
}
