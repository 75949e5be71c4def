// A song is a row of tiles, one to a beat. This file has the sounds of the gully, and the only way
// in which a song can change.
import ./whistle { Tune }

// The whistle has no score, since the visitor makes it up.
pub table Sound | title: Str        | is_machine: Bool | is_water: Bool | score: Str {
  jackhammer    | "jackhammer"      | true             | false          | "HHH.HH.HHH..H.H.HHH"
  truck         | "reversing truck" | true             | false          | "B..B..B..B..B..B..B"
  chainsaw      | "chainsaw"        | true             | false          | "SS...SS...SSSSSSSSS"
  creek         | "creek"           | false            | true           | "prsrp.rsrpr"
  rain          | "rain"            | false            | true           | "d.zz.d.z.dz"
  whistle       | "whistle"         | false            | false          | ""
}

// What one tile sounds like. A rest is a silent beat.
pub type Tone =
  | rest
  | hammer
  | beep
  | saw
  | pool
  | ripple
  | spray
  | drop
  | drizzle
  | low
  | middle
  | high

table tone_for(letter: u8) -> Tone {
  'H'  => :hammer
  'B'  => :beep
  'S'  => :saw
  'p'  => :pool
  'r'  => :ripple
  's'  => :spray
  'd'  => :drop
  'z'  => :drizzle
  '.'  => :rest
  else => panic("a score has an unknown letter")
}

pub table source_of(tone: Tone) -> Sound? {
  :rest                      => none
  :hammer                    => some(:jackhammer)
  :beep                      => some(:truck)
  :saw                       => some(:chainsaw)
  :pool or :ripple or :spray => some(:creek)
  :drop or :drizzle          => some(:rain)
  :low or :middle or :high   => some(:whistle)
}

fn original_tiles(sound: Sound, tune: Tune?) -> List<Tone> {
  if tune is some(beats) { beats.map(beat => beat.tone) } else { sound.score.bytes.map(tone_for) }
}

pub spec fn have_same_rhythm(a: [Tone], b: [Tone]) -> Bool {
  a.size == b.size and every beat in 0..a.size { (a[beat] == :rest) == (b[beat] == :rest) }
}

pub spec fn differ_by_one_at_most(a: [Tone], b: [Tone]) -> Bool {
  a.size == b.size and every i in 0..a.size {
    every j in 0..i { a[i] == b[i] or a[j] == b[j] }
  }
}

// `tune` is what the visitor whistled, if that's what the song came from.
pub type Song {
  pub readonly sound: Sound,
  pub readonly tune: Tune?,
  pub readonly tiles: List<Tone>,
}
  claim (@tune is not none) == (@sound == :whistle)
  // The original rhythm always survives.
  claim have_same_rhythm(@tiles, original_tiles(@sound, @tune))
  // The original is never quite forgotten, so the jackhammer keeps an orange square, and the
  // whistle a violet one.
  claim any beat in 0..@tiles.size { source_of(@tiles[beat]) == @sound }

// The sound as it first rang out.
pub fn Song.new(sound: Sound) -> Song {
  require sound != :whistle
  claim result.sound == sound
  claim every tone in result.tiles { tone == :rest or source_of(tone) == sound }

  Song { sound, tune: none, tiles: original_tiles(sound, none) }
}

// The whistle itself.
pub fn Song.whistled(tune: Tune) -> Song {
  claim result.tune == tune and result.tiles == tune.map(beat => beat.tone)

  Song { sound: :whistle, tune, tiles: tune.map(beat => beat.tone) }
}

// What the song was before any bird had it.
pub spec fn Song.original(self) -> Song {
  if @tune is some(tune) { Song.whistled(tune) } else { Song(@sound) }
}

pub fn Song.count_from(self, source: Sound) -> Int {
  @tiles.count(tone => source_of(tone) == source)
}

// Any tile can go, except a rest and the last tile that's left of the original.
pub fn Song.can_swap(self, beat: Int) -> Bool {
  spec is_sounded = @tiles.get(beat) is some(tile) and tile != :rest
  spec spares_one = any i in 0..@tiles.size { i != beat and source_of(@tiles[i]) == @sound }
  claim result == (is_sounded and spares_one)

  if not (0 <= beat < @tiles.size) or @tiles[beat] == :rest { return false }
  for other, tone in @tiles {
    if other != beat and source_of(tone) == @sound { return true }
  }

  false
}

pub fn Song.swapped(self, beat: Int, tone: Tone) -> Song? {
  claim (result is not none) == (@can_swap(beat) and tone != :rest)
  claim if result is some(song) {
    song.sound == @sound
      and song.tune == @tune
      and song.tiles.size == @tiles.size
      and every i in 0..@tiles.size {
        song.tiles[i] == (if i == beat { tone } else { @tiles[i] })
      }
  }

  // It loses one of the original's tiles only if that's what was swapped away.
  claim if result is some(song) and source_of(tone) != @sound {
    song.count_from(@sound)
      == @count_from(@sound) - (if source_of(@tiles[beat]) == @sound { 1 } else { 0 })
  }

  if tone == :rest or not @can_swap(beat) { return none }
  var tiles = copy @tiles
  tiles[beat] = tone
  Song { sound: @sound, tune: copy @tune, tiles }
}
