// Traces a song back to the machine.
import ./chronicle { Chronicle, Telling }
import ./song { Song, differ_by_one_at_most, have_same_rhythm }

// A run of tellings in which one bird sang the same tiles. `first` and `last` are their numbers.
pub data Version { first: Int, last: Int, times: Int = 1 }

// The versions that led to a telling, beginning with its own.
pub fn trace_back(chronicle: Chronicle, id: Int) -> List<Version> {
  require 0 <= id < chronicle.tellings.size
  spec told = chronicle.tellings

  // It runs from the song to the very sound that it came from.
  claim result.size > 0 and result[0].last == id
  claim result.last() is some(root)
    and told[root.first].retelling is none
    and told[root.last].song == Song(told[id].song.sound)

  claim every version in result { is_version_of(told, version, told[id].song) }
  claim every i in 1..result.size { was_copied_from(told, result[i - 1], result[i]) }

  tellings = chronicle.tellings
  var versions = List<Version>(), version = Version { first: id, last: id }
  while tellings[version.first].retelling is some(retelling) {
    invariant is_version_of(told, version, told[id].song)
    invariant every newer in versions { is_version_of(told, newer, told[id].song) }
    invariant if versions.last() is some(newer) { was_copied_from(told, newer, version) }

    parent = tellings[retelling.parent]
    if parent.song == tellings[version.first].song and parent.retelling?.bird == retelling.bird {
      version = Version { ..version, first: retelling.parent, times: version.times + 1 }
    } else {
      versions.push(version)
      version = Version { first: retelling.parent, last: retelling.parent }
    }
  }

  versions.push(version)
  versions
}

spec fn is_version_of(told: [Telling], version: Version, song: Song) -> Bool {
  0 <= version.first <= version.last < told.size
    and told[version.first].song == told[version.last].song
    and told[version.last].song.sound == song.sound
    and have_same_rhythm(told[version.last].song.tiles, song.tiles)
}

spec fn was_copied_from(told: [Telling], newer: Version, older: Version) -> Bool {
  told[newer.first].retelling?.parent == older.last
    and differ_by_one_at_most(told[newer.last].song.tiles, told[older.last].song.tiles)
}
