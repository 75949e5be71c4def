// What any song that a bird sings needs: a version to copy, and now and then a tile to swap in.
import random { Rng }
import ./birds
import ./chronicle { Chronicle, Loan, Refusal, Telling, may_borrow }
import ./song { Song, Sound, source_of }

// How often a bird swaps a tile when he doesn't have to.
pub const whim_chance = 0.18

// The jackhammer takes only this many tiles from the rain, so that it ends up green.
const most_rain_in_jackhammer = 2

// A bird copies the latest version that he has heard, but takes no lessons from a younger bird.
pub fn latest_lesson(chronicle: Chronicle, bird: Int, sound: Sound) -> Int {
  chronicle.tellings.find_last_where(telling => {
    telling.song.sound == sound and (telling.retelling?.bird else bird) <= bird
  }) else fail Refusal.never_heard
}

pub fn borrow(chronicle: Chronicle, day: Int, song: Song, edit rng: Rng) -> Loan {
  claim every bird: Int {
    if birds.is_in_gully(bird, day) { may_borrow(chronicle.tellings, bird, song, result) }
  }

  // He gives up one of the original's tiles if he can spare one.
  claim if song.count_from(song.sound) > 1 { source_of(song.tiles[result.beat]) == song.sound }

  // He never swaps a tile for one just like it.
  claim chronicle.tellings.get(result.from)?.song.tiles.get(result.from_beat)
    != song.tiles.get(result.beat)

  wants_rain = song.sound != :jackhammer or song.count_from(:rain) < most_rain_in_jackhammer
  rain = if wants_rain { chronicle.rang_out(day, :rain) } else { none }
  from = rain else chronicle.rang_out(day, :creek) else panic("the creek is silent")
  beat = rng.choice(loosest_beats(song)) else panic("the song has no tile to spare")
  offered = chronicle.tellings[from].song.tiles
  tone = rng.choice(offered.filter(tone => tone != :rest and tone != song.tiles[beat]))
    else panic("the lender has only one tone")
  Loan { beat, from, from_beat: offered.find(tone) else panic("the tone wasn't offered") }
}

// The machine's own tiles wear away first, and so do the whistle's.
fn loosest_beats(song: Song) -> List<Int> {
  claim every beat in result { song.can_swap(beat) }
  claim if song.count_from(song.sound) > 1 {
    every beat in result { source_of(song.tiles[beat]) == song.sound }
  }

  loose = List.filled_by(song.tiles.size, beat => beat).filter(beat => song.can_swap(beat))
  unworn = loose.filter(beat => source_of(song.tiles[beat]) == song.sound)
  if unworn.is_empty() { loose } else { unworn }
}

// The machine itself, or the bird on the mound, has made this sound since a day.
pub spec fn was_kept_up(tellings: [Telling], sound: Sound, since: Int) -> Bool {
  any told in tellings {
    told.song.sound == sound
      and told.day >= since
      and if told.retelling is some(retelling) { retelling.bird == birds.elder(told.day) }
  }
}

pub spec fn has_lesson(tellings: [Telling], bird: Int, sound: Sound, since: Int) -> Bool {
  any told in tellings {
    told.song.sound == sound and told.day >= since and (told.retelling?.bird else bird) <= bird
  }
}

// One song was added, and nothing else changed.
pub spec fn has_just_sung(
  before: [Telling],
  after: [Telling],
  bird: Int,
  sound: Sound,
  day: Int,
) -> Bool {
  after.last() is some(sung)
    and after == before + [sung]
    and sung.day == day
    and sung.song.sound == sound
    and sung.retelling?.bird == bird
}
