import shading { white }
import ../rules/story { Story }
import ./gully { Gully }
import ./fixtures { noon_of }

test "a tile that's flying past never changes a song that has landed" {
  var story = Story(7)
  story.tell_through(6)
  timetable = Timetable(story.chronicle, 6)
  for tick in 0..(timetable.noon * 20).to_int_clamped() {
    moment = Picture(story.chronicle, timetable, F32(tick) / 20, 0)
    songs = moment.songs()
    for sung in moment.ribbons.filter(sung => sung.start + 2.5 <= moment.seconds) {
      for beat, tone in sung.telling.song.tiles {
        error = songs.over(sung.lane.moved(beat, 0), white) - air.tone_color(tone, beat, 0)
        expect error.r.abs() + error.g.abs() + error.b.abs() < 0.001
      }
    }
  }
}

test "the young bird's tiles show the ground until he comes" {
  tiles = Gully().tiles.filter(tile => tile.part is :plumage(:log, _))
  (before, after) = (noon_of(3), noon_of(4))
  expect tiles.size > 100
  expect tiles.all(tile => before.color(tile) == scenery.ground(tile, before.weather))
  expect tiles.all(tile => after.color(tile) != scenery.ground(tile, after.weather))
}

test "rain is seen on just the days when it's heard" {
  days = List.filled_by(20, day => noon_of(day))
  seen = days.map(day => day.weather.rain > 0)
  expect seen == days.map(day => day.ribbons.any(sung => sung.telling.song.sound == :rain))
  expect seen.has(true) and seen.has(false)
}
