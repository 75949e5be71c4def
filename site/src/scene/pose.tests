import ../rules/chronicle { Retelling, Telling }
import ../rules/timetable { beats_a_second }
import ../rules/stories { told_through, whistle_on }

fn pose_at(perch: Perch, day: Int, seconds: F32) -> Pose {
  told = told_through(day, seed: 1)
  Pose(perch, told, Timetable(told, day), seconds)
}

test "he wakes, throws his tail forward to sing, and lowers it for the night" {
  expect [F32(0), 2.5, 15.5, 21].map(at => pose_at(:mound, 2, at).tail_lift) == [0, 1, 0.5, 0]
  expect [F32(1), 2.5, 15.5].map(at => pose_at(:mound, 2, at).is_singing) == [false, true, false]
}

test "he only listens on the first day" {
  pose = pose_at(:mound, 0, 2.5)
  expect pose.tail_lift == 0.5 and not pose.is_singing
}

test "the log is empty until a young bird comes, and again once he has the mound" {
  expect [3, 4, 7, 8].map(day => pose_at(:log, day, 3).presence) == [0, 1, 1, 0]
}

test "the old bird fades away in the night, before the next one takes the mound" {
  // Day 7 has its noon at 12 seconds, and ends at 20.
  levels = [F32(17), 18.3, 18.9, 19.4, 20].map(at => pose_at(:mound, 7, at).presence)
  expect levels.map(level => (level * 2).round() / 2) == [1, 0.5, 0, 0.5, 1]
}

test "each day's birds begin just as the last day left them" {
  (perch, day) = (each(Perch.all), each(0..15))
  expect pose_at(perch, day, Timetable(told_through(day), day).length) == pose_at(perch, day + 1, 0)
}

test "Lichen is there for the rain that he borrows from, on his first day on the mound" {
  told = told_through(26)
  rain = told.rang_out(26, :rain) else panic("it didn't rain")
  expect told.tellings.any(sung => sung.retelling?.loan?.from == rain)
  today = Timetable(told, 26)
  expect today.sounding(told, 0).has(told.tellings[rain])
  expect Pose(:mound, told, today, 0).presence == 1
}

// The whole bird is on one perch or the other, at each beat of a telling.
fn is_seen_throughout(told: Chronicle, bird: Int, id: Int) -> Bool {
  Telling { day, song, .. } = told.tellings[id]
  timetable = Timetable(told, day)
  cue = timetable.cues.first_where(cue => cue.id == id) else panic("it never sounded")
  perch = Perch.all.first_where(perch => bird_on(perch, day) == bird) else return false
  beats = List.filled_by(song.tiles.size, beat => cue.start + F32(beat) / beats_a_second)
  beats.all(seconds => Pose(perch, told, timetable, seconds).presence == 1)
}

test "a bird is on the wall for all that he sings, copies or borrows from" (
  seed: u32,
  whistle_day: u8?,
) {
  told = told_through(40, seed: seed, whistled: whistle_day.map(day => whistle_on(day % 21)))
  for id, telling in told.tellings {
    Retelling { bird, parent, loan } = telling.retelling else continue
    expect is_seen_throughout(told, bird, id) and is_seen_throughout(told, bird, parent)
    if loan is some(lent) { expect is_seen_throughout(told, bird, lent.from) }
  }
}
