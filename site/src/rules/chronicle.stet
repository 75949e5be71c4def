// Everything that has sounded in the gully, in order. The claims on `Chronicle` are the brief's
// rules, so whatever is read from one has kept them.
import ./birds
import ./calendar
import ./song { Song, Sound, differ_by_one_at_most, source_of }
import ./whistle { Whistle }

// The tile at `beat` is swapped for the one at `from_beat` in the telling numbered `from`.
pub data Loan { beat: Int, from: Int, from_beat: Int }

// `parent` is the number of the telling that the bird is copying.
pub data Retelling { bird: Int, parent: Int, loan: Loan? = none }

// A telling with no `retelling` is the real thing: a machine, the creek, the rain or the whistle.
pub data Telling { day: Int, song: Song, retelling: Retelling? = none }

pub type Refusal =
  | out_of_order
  | crew_is_gone
  | second_whistle
  | never_heard
  | not_creek_or_rain
  | spoils_the_song

pub type Chronicle { pub readonly tellings: List<Telling> }
  claim every id in 0..@tellings.size { is_honest(@tellings, id) }
  claim every later in 0..@tellings.size {
    every earlier in 0..later { @tellings[earlier].day <= @tellings[later].day }
  }
  // A tile that's recorded as borrowed is really in the song.
  claim every telling in @tellings {
    if telling.retelling?.loan is some(loan) { has_borrowed(@tellings, telling.song, loan) }
  }
  // However often a song is retold, it never picks up a tile of another machine, or of the whistle.
  claim every telling in @tellings { is_unmixed(telling.song) }
  // The visitor whistles once at most.
  claim @tellings.count(is_the_whistle_itself) <= 1

fn is_the_whistle_itself(telling: Telling) -> Bool {
  telling.song.sound == :whistle and telling.retelling is none
}

spec fn has_borrowed(tellings: [Telling], song: Song, loan: Loan) -> Bool {
  song.tiles.get(loan.beat) is some(tone)
    and tellings.get(loan.from) is some(lender)
    and lender.song.tiles.get(loan.from_beat) == tone
}

spec fn is_unmixed(song: Song) -> Bool {
  every tone in song.tiles {
    source_of(tone) is none | some(:creek) | some(:rain) or source_of(tone) == song.sound
  }
}

// The real thing is always its original self. A bird's song is one that he heard, but for at most
// one tile, which he heard from the creek or the rain.
spec fn is_honest(tellings: [Telling], id: Int) -> Bool {
  Telling { day, song, retelling } = tellings[id]
  Retelling { bird, parent, loan } = retelling
    else return song == song.original()
      and (not song.sound.is_machine or calendar.is_crew_here(day))

  birds.is_in_gully(bird, day)
    and heard_before(tellings, bird, parent, id)
    and song.sound == tellings[parent].song.sound
    and song.tune == tellings[parent].song.tune
    and differ_by_one_at_most(song.tiles, tellings[parent].song.tiles)
    and every beat in 0..song.tiles.size {
      song.tiles[beat] == tellings[parent].song.tiles[beat]
        or (loan is some(lent)
          and lent.beat == beat
          and heard_before(tellings, bird, lent.from, id)
          and tellings[lent.from].song.sound is :creek | :rain
          and tellings[lent.from].retelling is none
          and tellings[lent.from].song.tiles.get(lent.from_beat) == song.tiles[beat])
    }
}

// The telling `heard` came before the telling `id`, on a day when this bird was there to hear it.
spec fn heard_before(tellings: [Telling], bird: Int, heard: Int, id: Int) -> Bool {
  0 <= heard < id and birds.is_in_gully(bird, tellings[heard].day)
}

pub fn Chronicle.new() -> Chronicle { Chronicle { tellings: [] } }

// A machine, the creek or the rain makes its own sound.
pub fn Chronicle.ring_out(edit self, day: Int, sound: Sound) {
  require sound != :whistle
  spec is_there = not sound.is_machine or calendar.is_crew_here(day)
  claim succeeds == (is_there and ends_by(old @tellings, day))
  claim if fails {
    identical(self, old self)
  } else {
    @tellings == old @tellings + [Telling { day, song: Song(sound) }]
  }

  if @is_past(day) { fail Refusal.out_of_order }
  if sound.is_machine and not calendar.is_crew_here(day) { fail Refusal.crew_is_gone }
  @tellings.push(Telling { day, song: Song(sound) })
}

pub fn Chronicle.hear_whistle(edit self, whistled: Whistle) {
  spec is_first = every telling in old @tellings { not is_the_whistle_itself(telling) }
  claim succeeds == (is_first and ends_by(old @tellings, whistled.day))
  claim if fails {
    identical(self, old self)
  } else {
    @tellings == old @tellings + [Telling { day: whistled.day, song: Song.whistled(whistled.tune) }]
  }

  if @is_past(whistled.day) { fail Refusal.out_of_order }
  if @tellings.any(is_the_whistle_itself) { fail Refusal.second_whistle }
  @tellings.push(Telling { day: whistled.day, song: Song.whistled(whistled.tune) })
}

pub fn Chronicle.retell(edit self, day: Int, retelling: Retelling) {
  claim if fails { identical(self, old self) }
  claim if succeeds {
    @tellings.last() is some(added)
      and added.day == day
      and added.retelling == retelling
      and @tellings == old @tellings + [added]
  }

  claim if succeeds {
    heard = (old @tellings)[retelling.parent].song
    @tellings.last()?.song
      == if retelling.loan is some(loan) {
        heard.swapped(loan.beat, (old @tellings)[loan.from].song.tiles[loan.from_beat])
      } else {
        some(heard)
      }
  }

  // Nothing honest is refused, whether it's a faithful copy or a swap.
  claim succeeds == may_retell(old @tellings, day, retelling)

  if @is_past(day) { fail Refusal.out_of_order }
  if not birds.is_in_gully(retelling.bird, day) { fail Refusal.never_heard }
  var song = @recall(retelling.bird, retelling.parent).song
  if retelling.loan is some(loan) {
    lender = @recall(retelling.bird, loan.from)
    if not lender.song.sound.is_water or lender.retelling is not none {
      fail Refusal.not_creek_or_rain
    }

    tone = lender.song.tiles.get(loan.from_beat) else fail Refusal.never_heard
    song = song.swapped(loan.beat, tone) else fail Refusal.spoils_the_song
  }

  @tellings.push(Telling { day, song, retelling })
}

spec fn may_retell(tellings: [Telling], day: Int, retelling: Retelling) -> Bool {
  Retelling { bird, parent, loan } = retelling
  ends_by(tellings, day)
    and birds.is_in_gully(bird, day)
    and heard_before(tellings, bird, parent, tellings.size)
    and if loan is some(lent) { may_borrow(tellings, bird, tellings[parent].song, lent) }
}

pub spec fn may_borrow(tellings: [Telling], bird: Int, song: Song, loan: Loan) -> Bool {
  heard_before(tellings, bird, loan.from, tellings.size)
    and tellings[loan.from].song.sound is :creek | :rain
    and tellings[loan.from].retelling is none
    and tellings[loan.from].song.tiles.get(loan.from_beat) is some(tone)
    and tone != :rest
    and song.can_swap(loan.beat)
}

pub spec fn ends_by(tellings: [Telling], day: Int) -> Bool {
  every telling in tellings { telling.day <= day }
}

fn Chronicle.is_past(self, day: Int) -> Bool { @tellings.last() is some(last) and day < last.day }

fn Chronicle.has_heard(self, bird: Int, id: Int) -> Bool {
  @tellings.get(id) is some(telling) and birds.is_in_gully(bird, telling.day)
}

fn Chronicle.recall(self, bird: Int, id: Int) -> Telling {
  if not @has_heard(bird, id) { fail Refusal.never_heard }
  @tellings[id]
}

// The numbers of a day's tellings.
pub fn Chronicle.ids_on(self, day: Int) -> List<Int> {
  claim every id in result { @tellings.get(id)?.day == day }
  claim every id in 0..@tellings.size {
    if @tellings[id].day == day { result.has(id) }
  }

  claim every i in 1..result.size { result[i - 1] < result[i] }

  first = @tellings.partition_point(telling => telling.day < day)
  end = @tellings.partition_point(telling => telling.day <= day)
  ids = List.filled_by(end - first, i => first + i)
  prove every id in first..end { ids[id - first] == id and ids.has(id) }
  ids
}

// The number of the telling in which a sound itself was heard on a day, if it was.
pub fn Chronicle.rang_out(self, day: Int, sound: Sound) -> Int? {
  claim if result is some(id) {
    @tellings.get(id) is some(told) and is_ringing(told, day, sound)
  }

  claim if result is none {
    every told in @tellings { not is_ringing(told, day, sound) }
  }

  for id in @ids_on(day) {
    if @tellings[id].song.sound == sound and @tellings[id].retelling is none { return id }
  }

  none
}

spec fn is_ringing(telling: Telling, day: Int, sound: Sound) -> Bool {
  telling.day == day and telling.song.sound == sound and telling.retelling is none
}

// It would spoil the story if a bird who came after the roadworks could copy a machine itself.
pub proof fn later_birds_learn_only_from_birds(chronicle: Chronicle, id: Int) {
  require 0 <= id < chronicle.tellings.size
  claim if chronicle.tellings[id].retelling is some(retelling) and retelling.bird > 0 {
    heard = chronicle.tellings[retelling.parent]
    heard.retelling is not none or not heard.song.sound.is_machine
  }
}
