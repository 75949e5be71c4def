// Chooses a color for every tile at one moment.
import shading { Rgb, Rgba }
import ../rules/chronicle { Chronicle }
import ../rules/timetable { Timetable }
import ../rules/whistle { Beat }
import ./air { Air }
import ./crew { Crew, Spot }
import ./gully { Tile }
import ./lyrebird { Perch }
import ./pose { Pose }
import ./ribbon { Ribbon }
import ./scenery
import ./stack { Stack }
import ./weather { Weather }

// All that the tiles' colors depend on.
pub data Picture {
  seconds: F32,
  hour: F32,
  ribbons: List<Ribbon>,
  weather: Weather,
  poses: List<Pose>,
  crew: Crew,
  stack: Stack? = none,
  stack_age: F32 = 0,
  sounding_row: Int? = none,
  draft: List<Beat>? = none,
}

pub fn Picture.new(
  chronicle: Chronicle,
  timetable: Timetable,
  seconds: F32,
  clock: F32,
) -> Picture {
  is_raining = chronicle.rang_out(timetable.day, :rain) is not none
  hour = timetable.hour(seconds)
  Picture {
    seconds,
    hour,
    ribbons: ribbon.ribbons_for(chronicle, timetable),
    weather: Weather(timetable.day, hour, is_raining, clock),
    poses: Perch.all.map(perch => Pose(perch, chronicle, timetable, seconds)),
    crew: Crew(chronicle, timetable, seconds),
  }
}

pub fn Picture.colors(self, tiles: [Tile]) -> List<u32> {
  songs = @songs()
  tiles.map(tile => {
    color = songs.over(tile.cell, @color(tile))
    (color * (0.93 + 0.14 * tile.grain)).opaque().to_bytes()
  })
}

fn Picture.songs(self) -> Air {
  var songs = Air()
  if @stack is some(ancestors) {
    ancestors.lay(edit songs, @stack_age, @sounding_row)
    return songs
  }

  // Tiles fly behind the songs that have landed, so that none of those seems to change.
  for sung in @ribbons { sung.fly(edit songs, @ribbons, @seconds, @weather.clock) }
  for sung in @ribbons {
    sung.lay(edit songs, @seconds, @weather.clock, ribbon.strength(@hour))
  }

  if @draft is some(beats) { ribbon.lay_draft(edit songs, beats) }
  songs
}

fn Picture.color(self, tile: Tile) -> Rgb {
  match tile.part {
    :backdrop => scenery.ground(tile, @weather)
    :leaf(color) => scenery.leaf(color, tile, @weather)
    :solid(color) => scenery.lit(color, tile, @weather)
    :plumage(perch, color) => @bird_color(tile, perch, color.opaque())
    :wing(perch, shade) => {
      @bird_color(tile, perch, lyrebird.wing_color(@pose(perch).bird, shade).opaque())
    }
    :jaw(perch, is_open) => {
      is_shown = is_open == @pose(perch).is_singing
      @bird_color(tile, perch, lyrebird.beak_color.with_alpha(if is_shown { 1 } else { 0 }))
    }
    :fan(perch, barb) => @bird_color(tile, perch, barb.color(@pose(perch), @weather.clock))
    :worksite(spot) => @worksite_color(tile, spot)
  }
}

fn Picture.pose(self, perch: Perch) -> Pose { @poses[Int(perch)] }

// A bird comes and goes a tile at a time, and catches more of the light than the forest does.
fn Picture.bird_color(self, tile: Tile, perch: Perch, feather: Rgba) -> Rgb {
  behind = scenery.ground(tile, @weather)
  if tile.grain >= @pose(perch).presence { return behind }
  lit = scenery.lit(feather.rgb(), tile, @weather)
    .mix(feather.rgb() * 1.15, 0.6 - @weather.night * 0.4)
  behind.mix(lit, feather.a)
}

// Moss takes the cone along with the road, all but one orange square.
fn Picture.worksite_color(self, tile: Tile, spot: Spot) -> Rgb {
  if @crew.color_at(spot, tile.grain) is some(color) { return scenery.lit(color, tile, @weather) }
  cone = crew.cone_color_at(spot) else return scenery.ground(tile, @weather)
  aged = if crew.is_cone_tip(spot) { cone } else { scenery.overgrown(cone, tile, @weather) * 1.3 }
  scenery.lit(aged, tile, @weather)
}
