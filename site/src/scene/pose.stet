// What the bird on each perch is doing at one moment.
import shading { smoothstep }
import ../rules/birds
import ../rules/chronicle { Chronicle }
import ../rules/timetable { Timetable }
import ./lyrebird { Perch }

// Birds come and go around this hour of the night, so a newcomer is there for the first sound of
// his first day.
const changeover: F32 = 0.93

// `bird` says who it is, and the other numbers go from 0 to 1. The tail trails at 0, stands up at a
// half, and is forward at 1.
pub data Pose {
  bird: Int = 0,
  presence: F32 = 0,
  tail_growth: F32 = 1,
  tail_lift: F32 = 0,
  shaking: F32 = 0,
  is_singing: Bool = false,
}

fn bird_on(perch: Perch, day: Int) -> Int? {
  match perch {
    :mound => birds.elder(day)
    :log => birds.youngster(day)
  }
}

pub fn Pose.new(perch: Perch, chronicle: Chronicle, timetable: Timetable, seconds: F32) -> Pose {
  (day, hour) = (timetable.day, timetable.hour(seconds))
  birds_day = if hour < changeover { day } else { day + 1 }
  bird = bird_on(perch, birds_day) else return Pose {}
  is_staying = bird_on(perch, day) == bird_on(perch, day + 1)
  awake = smoothstep(0, 0.04, hour) * smoothstep(0.84, 0.72, hour)

  songs = timetable.cues.filter(cue => chronicle.tellings[cue.id].retelling?.bird == bird)
  display = if songs.first() is some(first) {
    smoothstep(first.start - 1.2, first.start, seconds) * smoothstep(0.58, 0.52, hour)
  } else {
    0
  }

  Pose {
    bird,
    presence: if is_staying { 1 } else { smoothstep(0, 1 - changeover, (hour - changeover).abs()) },
    tail_growth: min(0.7 + 0.1 * F32(birds_day - birds.arrival_day(bird)), 1),
    tail_lift: (awake + display) / 2,
    shaking: display,
    is_singing: timetable.sounding(chronicle, seconds).any(told => told.retelling?.bird == bird),
  }
}
