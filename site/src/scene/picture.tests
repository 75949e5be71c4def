import shading { white }
import ../rules/story { Story }

test "a tile that's flying past never changes a song that has landed" {
  var story = Story(7)
  story.tell_through(6)
  timetable = Timetable(story.chronicle, 6)
  for tick in 0..(timetable.noon * 20).to_int_clamped() {
    moment = Picture(story.chronicle, timetable, F32(tick) / 20, 0)
    songs = moment.songs()
    for sung in moment.ribbons.filter(sung => sung.start + 2.5 <= moment.seconds) {
      for beat, tone in sung.telling.song.tiles {
        error = songs.over(sung.lane.moved(beat, 0), white) - air.tone_color(tone, beat, 0)
        expect error.r.abs() + error.g.abs() + error.b.abs() < 0.001
      }
    }
  }
}
