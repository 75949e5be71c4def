// The color of the land and the plants, under the weather.
import shading { Rgb, fract, gray, noise, random, sin, smoothstep, vec2 }
import ../mosaic/color { hex, ramp }
import ./gully { Tile }
import ./land { road_bottom, road_top }
import ./plants { moss_greens }
import ./sky
import ./weather { Weather }

const foam = hex(0x8fdcd0)
const frost = hex(0xdcecf2)
const raindrop = hex(0xa9c8ee)
const glowworm = hex(0x8ff5e0)

pub fn ground(tile: Tile, weather: Weather) -> Rgb {
  color = match tile.ground.terrain {
    :sky => sky.color(tile.at, tile.grain, weather)
    :forest => lit(tile.ground.color, tile, weather)
    :road => lit(overgrown(tile.ground.color, tile, weather), tile, weather)
    :bank => bank(tile, weather)
    :water => water(tile, weather)
  }

  rained_on(misted(color, tile, weather), tile, weather)
}

pub fn leaf(color: Rgb, tile: Tile, weather: Weather) -> Rgb {
  breeze = 1 + 0.09 * sin(tile.at.x / 90 + tile.at.y / 140 - weather.clock * 1.1)
  tinted = color * weather.leaf_tint * breeze
  lit(
    if tile.grain > 0.8 { tinted.mix(frost, weather.frost * color.g * 0.8) } else { tinted },
    tile,
    weather,
  )
}

// Moonlight takes some of the color out of things, as well as dimming them.
pub fn lit(color: Rgb, tile: Tile, weather: Weather) -> Rgb {
  color.mix(gray(color.g * 1.2), weather.night * 0.45)
    * (weather.light + tile.beam * weather.night * 0.3)
}

// Moss creeps over the road in patches, from both edges.
pub fn overgrown(color: Rgb, tile: Tile, weather: Weather) -> Rgb {
  from_edge = min(tile.at.y - road_top, road_bottom - tile.at.y) / (road_bottom - road_top)
  resistance = 0.55 * noise(tile.at / vec2(75, 40)) + 0.6 * max(from_edge, 0) + 0.12 * tile.grain
  moss = ramp(moss_greens, noise(tile.at / vec2(44, 24)) * 0.85)
  color.mix(moss, smoothstep(0, 0.03, weather.moss - resistance))
}

fn bank(tile: Tile, weather: Weather) -> Rgb {
  color = lit(tile.ground.color, tile, weather)
  if tile.grain < 0.988 { return color }
  color.mix(glowworm, weather.night * (0.45 + 0.35 * sin(weather.clock * 1.5 + tile.at.x)))
}

fn water(tile: Tile, weather: Weather) -> Rgb {
  crest = smoothstep(0.5, 0.95, noise(vec2(tile.at.x / 55, tile.at.y / 16 - weather.clock * 1.6)))
  color = lit(tile.ground.color.mix(foam, crest * 0.6), tile, weather)
  color.mix(sky.moon, crest * weather.night * 0.4)
}

fn misted(color: Rgb, tile: Tile, weather: Weather) -> Rgb {
  drift = noise(vec2(tile.at.x / 290 - weather.clock * 0.11, F32(tile.cell.row) / 3.4))
  mist = smoothstep(0.35, 0.95, drift) * weather.mist * tile.ground.distance * 0.75
  shaft = tile.beam * (0.1 + weather.night * 0.2) * (1 - weather.rain)
  color.mix(weather.haze, mist + shaft)
}

fn rained_on(color: Rgb, tile: Tile, weather: Weather) -> Rgb {
  if weather.rain == 0 { return color }
  lag = random(tile.cell.column)
  streak = fract(F32(tile.cell.row) / 43 - weather.clock * (0.6 + 0.3 * lag) + lag * 17)
  color.mix(raindrop, smoothstep(0.88, 1, streak) * weather.rain * 0.42)
}
