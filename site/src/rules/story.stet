// Decides what happens on each day: whether it rains, and who sings what, in which order. How each
// kind of song is sung is in roadworks.stet, whistling.stet and first_try.stet. They only propose,
// and the chronicle refuses anything that would break a rule. That would stop the page, so the
// claims here show that it never happens.
import random { Rng }
import ./birds
import ./calendar
import ./chronicle { Chronicle, Telling, ends_by }
import ./first_try { has_due_try, have_first_try, keeps_try_rules }
import ./lesson { was_kept_up }
import ./roadworks { are_machines_alive, learners_share, rehearse, repertoire }
import ./song { Sound }
import ./whistle { Whistle }
import ./whistling { is_after, is_whistle_alive, rehearse_whistle, whistles_come_from }

const rain_chance = 0.35

// The same seed and whistle always tell the same story, however far ahead it's told at a time.
pub type Story {
  pub readonly seed: Int,
  pub readonly whistled: Whistle?,
  pub readonly days: Int,
  pub readonly chronicle: Chronicle,
}
  claim is_ready_for(@chronicle.tellings, @whistled, @days)
  claim every day in 0..@days { has_due_try(@chronicle.tellings, day) }

pub fn Story.new(seed: Int, whistled: Whistle? = none) -> Story {
  claim result.seed == seed and result.whistled == whistled

  var story = Story { seed, whistled, days: 0, chronicle: Chronicle() }
  story.tell_through(whistled?.day else 0)
  story
}

// The same days are told again from the start, so nothing is left of an earlier whistle.
pub fn Story.restarted_with(self, whistled: Whistle?) -> Story {
  claim result.seed == @seed and result.whistled == whistled and result.days >= @days

  var story = Story(@seed, whistled: whistled)
  story.tell_through(@days - 1)
  story
}

pub fn Story.tell_through(edit self, last_day: Int) {
  claim tell_day never failed
  claim @days > last_day and @seed == old @seed and @whistled == old @whistled

  // What has been told is never rewritten.
  claim (old @chronicle.tellings).is_prefix_of(@chronicle.tellings)

  while @days <= last_day {
    // The whistle has its own random numbers, so that it leaves every other song as it was.
    var rng = random.stream(@seed, @days), whistle_rng = random.stream(@seed, -1 - @days)
    tell_day(edit @chronicle, @days, @whistled, edit rng, edit whistle_rng) catch refusal {
      panic("the story broke a rule: {refusal.name}")
    }

    @days += 1
  }
}

fn tell_day(
  edit chronicle: Chronicle,
  day: Int,
  whistled: Whistle?,
  edit rng: Rng,
  edit whistle_rng: Rng,
) {
  proved require is_ready_for(chronicle.tellings, whistled, day)
  claim succeeds and is_ready_for(chronicle.tellings, whistled, day + 1)
  claim has_due_try(chronicle.tellings, day)
  claim (old chronicle.tellings).is_prefix_of(chronicle.tellings)

  chronicle.ring_out(day, :creek)
  if not calendar.is_crew_here(day) and rng.chance(rain_chance) { chronicle.ring_out(day, :rain) }

  // On the first morning, he has yet to hear the machines.
  if day > 0 {
    tell_dawn(edit chronicle, day, whistled, edit rng, edit whistle_rng)
  }

  if calendar.is_crew_here(day) {
    for sound in Sound.all {
      if sound.is_machine { chronicle.ring_out(day, sound) }
    }
  }

  if whistled is some(today) and today.day == day { chronicle.hear_whistle(today) }
}

fn tell_dawn(
  edit chronicle: Chronicle,
  day: Int,
  whistled: Whistle?,
  edit rng: Rng,
  edit whistle_rng: Rng,
) {
  proved require 0 < day < chronicle.tellings.size
  proved require is_ready_for(chronicle.tellings, whistled, day)
  claim succeeds and is_dawn_over(chronicle.tellings, whistled, day)
  claim (old chronicle.tellings).is_prefix_of(chronicle.tellings)

  sounds = repertoire(calendar.season(day))
  for at, sound in sounds {
    invariant every sung in sounds[..at] { was_kept_up(chronicle.tellings, sung, day) }

    rehearse(edit chronicle, day, birds.elder(day), sound, edit rng)
  }

  rehearse_whistle(edit chronicle, day, birds.elder(day), whistled, edit whistle_rng)

  youngster = birds.youngster(day) else return
  if day == birds.arrival_day(youngster) {
    // The truck isn't sung in summer, so a bird who comes then has never heard it.
    if sounds.has(:truck) { have_first_try(edit chronicle, day, youngster) }
    return
  }

  for sound in learners_share(sounds) { rehearse(edit chronicle, day, youngster, sound, edit rng) }

  rehearse_whistle(edit chronicle, day, youngster, whistled, edit whistle_rng)
}

// What each day needs from the days before it, and leaves for the next.
spec fn is_ready_for(tellings: [Telling], whistled: Whistle?, day: Int) -> Bool {
  // The creek sounds daily, so there are never enough days to overflow a bird's dates.
  0 <= day <= tellings.size
    and ends_by(tellings, day)
    and are_machines_alive(tellings, day)
    and whistles_come_from(tellings, whistled, day)
    and is_whistle_alive(tellings, whistled, day)
    and keeps_try_rules(tellings, day)
}

// The birds have done their part for the next day, and a visitor who's due has yet to whistle.
spec fn is_dawn_over(tellings: [Telling], whistled: Whistle?, day: Int) -> Bool {
  0 <= day < tellings.size
    and ends_by(tellings, day)
    and are_machines_alive(tellings, day + 1)
    and whistles_come_from(tellings, whistled, day)
    and (if is_after(whistled, day) { was_kept_up(tellings, :whistle, day) })
    and keeps_try_rules(tellings, day + 1)
    and has_due_try(tellings, day)
}
