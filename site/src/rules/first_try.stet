// On his first day, a young bird tries the reversing truck once.
import ./birds
import ./calendar
import ./chronicle { Chronicle, Retelling, Telling, ends_by }
import ./lesson { has_just_sung, has_lesson, latest_lesson }

// It draws no random numbers, so that it leaves every other song as it was.
pub fn have_first_try(edit chronicle: Chronicle, day: Int, bird: Int) {
  proved require ends_by(chronicle.tellings, day) and day == birds.arrival_day(bird) and bird > 0
  proved require has_lesson(chronicle.tellings, bird, :truck, day)
  proved require keeps_try_rules(chronicle.tellings, day)
  claim succeeds and keeps_try_rules(chronicle.tellings, day + 1)
  claim has_just_sung(old chronicle.tellings, chronicle.tellings, bird, :truck, day)

  chronicle.retell(day, Retelling { bird, parent: latest_lesson(chronicle, bird, :truck) })
}

// Anything that a bird sings on the day that he comes.
spec fn is_first_try(told: Telling) -> Bool {
  told.retelling is some(retelling) and told.day == birds.arrival_day(retelling.bird)
}

// Each first try so far was before `day`, and was an exact copy and its bird's only one. Nobody has
// copied any of them.
pub spec fn keeps_try_rules(tellings: [Telling], day: Int) -> Bool {
  every id in 0..tellings.size {
    if tellings[id].retelling is some(retelling) {
      not is_first_try(tellings[retelling.parent])
        and if is_first_try(tellings[id]) { tellings[id].day < day and is_proper_try(tellings, id) }
    }
  }
}

// It's the last truck that was sung on the mound before it, which was that same morning.
spec fn is_proper_try(tellings: [Telling], id: Int) -> Bool {
  Telling { day, song, retelling } = tellings[id]
  Retelling { bird, parent, loan } = retelling else return false
  song.sound == :truck
    and song == tellings[parent].song
    and loan is none
    and tellings[parent].day == day
    and tellings[parent].retelling?.bird == birds.elder(day)
    and (every between in parent + 1..id { tellings[between].song.sound != :truck })
    and every earlier in 0..id { tellings[earlier].retelling?.bird != bird }
}

// A bird who comes on this day sings on it, unless it's summer.
pub spec fn has_due_try(tellings: [Telling], day: Int) -> Bool {
  bird = birds.youngster(day) else return true
  if day == birds.arrival_day(bird) and calendar.season(day) != :summer {
    any told in tellings { told.day == day and told.retelling?.bird == bird }
  }
}
