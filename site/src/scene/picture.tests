import shading { rgb, white }
import ../mosaic/color { hex }
import ../rules/birds
import ./gully { Gully }
import ../rules/stories { told_through, whistle_on }
import ./fixtures { brightness, difference, moment_of, noon_of, shown_on, tone_shown_by }

test "a tile that's flying past never changes a song that has landed" {
  told = told_through(6)
  timetable = Timetable(told, 6)
  for tick in 0..(timetable.noon * 20).to_int_clamped() {
    moment = Picture(told, timetable, F32(tick) / 20, 0)
    songs = moment.songs()
    for sung in moment.ribbons.filter(sung => sung.start + 2.5 <= moment.seconds) {
      for beat, tone in sung.telling.song.tiles {
        error = songs.over(sung.lane.moved(beat, 0), white) - air.tone_color(tone, beat, 0)
        expect error.r.abs() + error.g.abs() + error.b.abs() < 0.001
      }
    }
  }
}

test "the young bird's tiles show the ground until he comes" {
  tiles = Gully().tiles.filter(tile => tile.part is :plumage(:log, _) | :wing(:log, _))
  (before, after) = (noon_of(3), noon_of(4))
  expect tiles.size > 100
  expect tiles.all(tile => before.color(tile) == scenery.ground(tile, before.weather))
  expect tiles.all(tile => after.color(tile) != scenery.ground(tile, after.weather))
}

test "rain is seen on just the days when it's heard" {
  days = List.filled_by(20, day => noon_of(day))
  seen = days.map(day => day.weather.rain > 0)
  expect seen == days.map(day => day.ribbons.any(sung => sung.telling.song.sound == :rain))
  expect seen.has(true) and seen.has(false)
}

test "from noon until night, all of a day's songs are on the wall, tile for tile" {
  set_time_limit(120s)
  tile_in = Map.of(Gully().tiles, tile => (tile.cell, tile))
  told = told_through(40, whistled: each(none, some(0), some(5)).map(day => whistle_on(day)))
  for day in 0..=40 {
    today = Timetable(told, day)
    sung = told.tellings.filter(telling => telling.day == day)
    for seconds in [today.noon, today.noon + 5] {
      moment = Picture(told, today, seconds, F32(day))
      seen = moment.ribbons.map(hung => {
        tiles = List.filled_by(hung.telling.song.tiles.size, i => tile_in[hung.lane.moved(i, 0)])
        shown_on(tiles, moment).filter_map(tone_shown_by)
      })

      expect seen == sung.map(telling => telling.song.tiles)
    }
  }
}

test "he's seen to throw his tail forward and shake it, and only while he's displaying" {
  // These are over his back, against the dark bank.
  ahead = Gully().tiles.filter(tile => {
    tile.part is :fan(:mound, _) and tile.at.x > Perch.mound.x + 60 and tile.at.y > 510
  })

  feathered = [moment_of(3, 4), moment_of(3, 4, clock: 0.2), moment_of(0, 4), moment_of(3, 11)].map(
    moment => {
      shown_on(ahead, moment).map(color => brightness(color) > 0.55)
    }
  )

  expect feathered[0].count(is_feather => is_feather) > 50
  expect feathered[0] != feathered[1]
  expect not feathered[2].has(true) and not feathered[3].has(true)
}

test "the crew's yellow is seen in its one autumn, and never again" {
  site = Gully().tiles.filter(tile => tile.part is :worksite(_))
  yellow = [0, 1, 2, 5, 33].map(day => {
    shown_on(site, noon_of(day)).count(color => color.r > 0.8 and color.g > 0.65 and color.b < 0.3)
  })

  expect yellow[0] > 100 and yellow[1] > 100 and yellow[2..] == [0, 0, 0]
}

// The average color of the wing on a perch.
fn wing_seen(tiles: [Tile], perch: Perch, moment: Picture) -> Rgb {
  colors = shown_on(tiles.filter(tile => tile.part is :wing(on, _) and on == perch), moment)
  var total = rgb(0, 0, 0)
  for color in colors { total += color }
  total / F32(colors.size)
}

test "each bird's wing is plainly unlike his teacher's, and he keeps it from log to mound" {
  set_time_limit(120s)
  tiles = Gully().tiles
  var first_seen: List<Rgb> = [wing_seen(tiles, :mound, noon_of(0))]
  for day in 0..=70 {
    noon = noon_of(day)
    elder = wing_seen(tiles, :mound, noon)
    expect difference(elder, first_seen[birds.elder(day)]) < 0.15
    bird = birds.youngster(day) else continue
    young = wing_seen(tiles, :log, noon)
    if bird == first_seen.size { first_seen.push(young) }
    expect difference(young, first_seen[bird]) < 0.15 and difference(young, elder) > 0.6
  }

  // Bracken isn't Wattle come back.
  expect first_seen.size == 13 and difference(first_seen[2], first_seen[0]) > 0.6
}

test "Wattle's wing is still chestnut" {
  expect [F32(0), 0.5, 1].map(shade => lyrebird.wing_color(0, shade))
    == [hex(0xb8743f), hex(0x94502c), hex(0x6b3520)]
}

test "a bird who's leaving keeps his own wing, and the next comes with his" {
  // The mound is empty at 18.9 seconds.
  expect [F32(18.3), 19.4].map(at => moment_of(7, at).pose(:mound).bird) == [0, 1]
}
