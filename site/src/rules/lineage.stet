// Traces a song back to the machine, or to the whistle.
import ./chronicle { Chronicle, Telling }
import ./song { Song, differ_by_one_at_most, have_same_rhythm }

// A run of tellings in which one bird sang the same tiles. `first` and `last` are their numbers.
pub data Version { first: Int, last: Int, times: Int = 1 }

// The versions that led to a telling, beginning with its own.
pub fn trace_back(chronicle: Chronicle, id: Int) -> List<Version> {
  require 0 <= id < chronicle.tellings.size
  spec told = chronicle.tellings

  // It runs from the song to the very sound that it came from.
  claim result.size > 0 and result[0].last == id
  claim result.last() is some(root)
    and told[root.first].retelling is none
    and told[root.last].song == told[id].song.original()

  claim every version in result { is_version_of(told, version, told[id].song) }
  claim every i in 1..result.size { was_copied_from(told, result[i - 1], result[i]) }

  // No ancestor is skipped: each version is an unbroken run, and between them they count every
  // retelling since the sound itself.
  claim every version in result { is_run(told, version) }
  claim ancestor(told, id, result.sum(version => version.times) - 1) == result.last()?.first

  // Nor is a run split in two.
  claim every i in 1..result.size {
    not are_alike(told[result[i - 1].first], told[result[i].last])
  }

  tellings = chronicle.tellings
  var versions = List<Version>(), version = Version { first: id, last: id }
  while tellings[version.first].retelling is some(retelling) {
    invariant is_version_of(told, version, told[id].song)
    invariant if versions.last() is some(newer) { was_copied_from(told, newer, version) }
    invariant is_run(told, version)
    invariant versions.sum(newer => newer.times) >= 0
    invariant ancestor(told, id, versions.sum(newer => newer.times) + version.times - 1)
      == version.first

    parent = tellings[retelling.parent]
    if parent.song == tellings[version.first].song and parent.retelling?.bird == retelling.bird {
      version = Version { ..version, first: retelling.parent, times: version.times + 1 }
    } else {
      versions.push(version)
      version = Version { first: retelling.parent, last: retelling.parent }
    }
  }

  versions.push(version)
  versions
}

spec fn is_version_of(told: [Telling], version: Version, song: Song) -> Bool {
  0 <= version.first <= version.last < told.size
    and told[version.first].song == told[version.last].song
    and told[version.last].song.sound == song.sound
    and told[version.last].song.tune == song.tune
    and have_same_rhythm(told[version.last].song.tiles, song.tiles)
}

spec fn was_copied_from(told: [Telling], newer: Version, older: Version) -> Bool {
  told[newer.first].retelling?.parent == older.last
    and differ_by_one_at_most(told[newer.last].song.tiles, told[older.last].song.tiles)
}

// The telling that's reached by going from child to parent so many times.
spec fn ancestor(told: [Telling], id: Int, steps: Int) -> Int? {
  if steps <= 0 { return id }
  told.get(try ancestor(told, id, steps - 1))?.retelling?.parent
}

// Going from `last` to `first` passes just `times` tellings, and they're all alike.
spec fn is_run(told: [Telling], version: Version) -> Bool {
  Version { first, last, times } = version
  times >= 1
    and told.get(last) is some(latest)
    and ancestor(told, last, times - 1) == first
    and every steps in 0..times {
      ancestor(told, last, steps) is some(id)
        and told.get(id) is some(sung)
        and are_alike(sung, latest)
    }
}

// The same tiles, from the same singer.
spec fn are_alike(a: Telling, b: Telling) -> Bool {
  a.song == b.song and a.retelling?.bird == b.retelling?.bird
}
