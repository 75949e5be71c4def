// Each test looks at the finished picture, so that it fails wherever on the way an effect is lost.
import ../mosaic/courses { taper }
import ../rules/timetable { Timetable }
import ../rules/stories { told_through }
import ./fixtures { brightness, shown_on }
import ./gully { Gully }
import ./land { Terrain }
import ./picture { Picture }

// These are days of the usual story, and only the last is wet.
const winter = 2
const summer = 4
const rainy_day = 10

const dawn: F32 = 0.2
const afternoon: F32 = 0.6
const midnight: F32 = 0.9

fn tiles_of(terrain: Terrain) -> List<Tile> {
  Gully().tiles.filter(tile => tile.part == :backdrop and tile.ground.terrain == terrain)
}

// The gully with no songs in front of it.
fn hour_of(day: Int, hour: F32, clock: F32 = 0) -> Picture {
  told = told_through(day)
  today = Timetable(told, day)
  seconds = taper([0, today.noon, today.length], hour)
  Picture { ..Picture(told, today, seconds, clock), ribbons: [] }
}

fn light_on(tiles: [Tile], moment: Picture) -> F32 { shown_on(tiles, moment).sum(brightness) }

// The places in `tiles` of those that are plainly brighter in one picture than in another.
fn paler(tiles: [Tile], moment: Picture, than: Picture) -> List<Int> {
  (these, those) = (shown_on(tiles, moment), shown_on(tiles, than))
  List.filled_by(tiles.size, i => i).filter(i => brightness(these[i]) > brightness(those[i]) + 0.06)
}

fn in_mist(tiles: [Tile], moment: Picture) -> List<Int> {
  paler(tiles, moment, Picture { ..moment, weather: Weather { ..moment.weather, mist: 0 } })
}

fn in_rain(tiles: [Tile], moment: Picture) -> List<Int> {
  paler(tiles, moment, Picture { ..moment, weather: Weather { ..moment.weather, rain: 0 } })
}

test "mist lies in banks on the forest at dawn, most of all in winter, and burns off" {
  forest = tiles_of(:forest)
  at_dawn = in_mist(forest, hour_of(winter, dawn)).size
  expect forest.size / 5 < at_dawn < forest.size * 4 / 5
  expect 0 < in_mist(forest, hour_of(summer, dawn)).size < at_dawn * 2 / 3
  expect in_mist(forest, hour_of(winter, afternoon)).size < at_dawn / 3
}

test "the mist drifts onto other tiles" {
  forest = tiles_of(:forest)
  before = in_mist(forest, hour_of(winter, dawn))
  after = in_mist(forest, hour_of(winter, dawn, clock: 10))
  expect before.count(tile => not after.has(tile)) > 50
  expect after.count(tile => not before.has(tile)) > 50
}

test "shafts of moonlight fall on the ground and on the leaves, and the rest is dark" {
  all = Gully().tiles
  night = hour_of(winter, midnight)
  ground = all.filter(tile => tile.part == :backdrop and tile.ground.terrain == :forest)
  for tiles in [ground, all.filter(tile => tile.part is :leaf(_))] {
    moonlit = tiles.filter(tile => tile.beam > 0.25)
    shaded = moonlit.map(tile => Tile { ..tile, beam: 0 })
    expect 50 < moonlit.size < tiles.size / 2
    expect light_on(moonlit, night) > light_on(shaded, night) * 1.1
    expect light_on(shaded, night) < light_on(shaded, hour_of(winter, afternoon)) * 0.8
  }
}

test "rain falls in streaks, which move" {
  forest = tiles_of(:forest)
  streaks = in_rain(forest, hour_of(rainy_day, dawn))
  expect 20 < streaks.size < forest.size / 5
  expect in_rain(forest, hour_of(rainy_day, dawn, clock: 0.5)).count(tile => not streaks.has(tile))
    > 20
}

test "moss takes the road little by little, and only once the crew has gone" {
  road = tiles_of(:road)
  mossy = [1, 10, 15, 20, 33].map(day => {
    shown_on(road, hour_of(day, afternoon)).count(color => color.g > max(color.r, color.b) + 0.03)
  })

  expect 0 == mossy[0]
    and mossy[0] < mossy[1] < mossy[2] < mossy[3] < mossy[4]
    and mossy[4] == road.size
}
