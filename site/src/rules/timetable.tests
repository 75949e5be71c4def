import ./stories { told_through, whistle_on }

test "on the crew's last day the creek starts, then the bird, and then the machines" {
  timetable = Timetable(told_through(1, seed: 1), 1)
  expect timetable.cues.map(cue => cue.start) == [0, 2, 3.5, 5, 6.5, 8.5, 10.5]
  expect [F32(0), 7.5, 15, 21, 27].map(at => timetable.hour(at)) == [0, 0.25, 0.5, 0.75, 1]
}

test "the whistle takes its turn, whether it's the visitor's or the bird's" {
  starts = [0, 1].map(day => {
    Timetable(told_through(1, seed: 1, whistled: whistle_on(day)), 1).cues.map(cue => cue.start)
  })

  expect starts == [[0, 2, 3.5, 5, 6.5, 8, 10, 12], [0, 2, 3.5, 5, 6.5, 8.5, 10.5, 12.5]]
}

test "no bird is seen to start a song before its sources have finished sounding" (
  seed: u32,
  whistle_day: u8?,
) {
  told = told_through(20, seed: seed, whistled: whistle_day.map(day => whistle_on(day % 20)))
  tellings = told.tellings
  for day in 0..=20 {
    cues = Timetable(told, day).cues
    for cue in cues {
      retelling = tellings[cue.id].retelling else continue
      for source in cues.filter(c => c.id == retelling.parent or retelling.loan?.from == c.id) {
        expect source.start + F32(tellings[source.id].song.tiles.size) / beats_a_second < cue.start
      }
    }
  }
}
