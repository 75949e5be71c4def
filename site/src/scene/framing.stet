// A narrow screen shows only part of the wall. All of a day's songs, and the head and breast of
// each bird, lie within one half of it, so the wall has to slide only between days.
import shading { vec2 }
import ../mosaic/wall
import ../rules/birds
import ./lyrebird { Perch }
import ./ribbon { Ribbon }

// How far across the wall the middle of those things is, from 0 to 1.
pub fn middle_of(day: Int, ribbons: [Ribbon]) -> F64 {
  var left = shoulder(:mound)
  var right = shoulder(if birds.youngster(day) is none { :mound } else { :log })
  for sung in ribbons {
    left = min(left, sung.lane.moved(-1, 0).center().x)
    right = max(right, sung.lane.moved(sung.telling.song.tiles.size, 0).center().x)
  }

  F64((left + right) / 2 / wall.width)
}

fn shoulder(perch: Perch) -> F32 { perch.place(vec2(125, 0)).x }
