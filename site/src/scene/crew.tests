import ../rules/stories { told_through }

fn tiles_showing_crew(day: Int, seconds: F32) -> Int {
  told = told_through(day, seed: 1)
  crew = Crew(told, Timetable(told, day), seconds)
  pieces().count(piece => piece.part is :worksite(spot) and crew.color_at(spot, 0.5) is not none)
}

test "the crew is all there while its machines sound, and gone by its last night" {
  at_work = tiles_showing_crew(0, 0)
  expect at_work > 400
  expect tiles_showing_crew(1, 15) == at_work
  expect 0 < tiles_showing_crew(1, 18) < at_work
  expect tiles_showing_crew(1, 22) == 0
  expect tiles_showing_crew(each(2, 5, 40), 3) == 0
}
