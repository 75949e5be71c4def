// The lie of the land: what's behind the figures at each place on the wall.
import shading { Rgb, Vec2, abs, floor, noise, sin, smoothstep, vec2 }
import ../mosaic/color { hex, ramp }
import ../mosaic/grid

pub const road_top: F32 = 405
pub const road_bottom: F32 = 480

pub type Terrain = sky | forest | road | bank | water

// `color` is how it looks by day. `distance` goes from 0 to 1, and says how much mist can hide it.
pub data Ground { terrain: Terrain, color: Rgb, distance: F32 }

// Each ridge falls to a notch at `x`, and fades from its crest to its foot.
data Ridge { x: F32, notch: F32, slope: F32, crest: Rgb, foot: Rgb, distance: F32 }

const ridges = [
  Ridge {
    x: 900,
    notch: 375,
    slope: 0.3,
    crest: hex(0x12404a),
    foot: hex(0x27626a),
    distance: 0.6,
  },
  Ridge {
    x: 1020,
    notch: 300,
    slope: 0.27,
    crest: hex(0x255a78),
    foot: hex(0x548e9c),
    distance: 0.8,
  },
  Ridge { x: 820, notch: 235, slope: 0.16, crest: hex(0x547cab), foot: hex(0x8fb2c8), distance: 1 },
]

// Far trees are one tile wide, and stand in these columns.
const far_trees = [13, 21, 26, 34, 41, 93, 99, 104, 112]

const bank_colors = [hex(0x0b2427), hex(0x123a35), hex(0x1d523c), hex(0x3b6e3c)]
const water_colors = [hex(0x1a8a80), hex(0x13686c), hex(0x0d4552)]
const pebble_colors = [hex(0x33423f), hex(0x7d8068)]

pub fn ground_at(at: Vec2) -> Ground {
  level = grid.leveled(at)
  if level.y < road_top { return beyond_road(level) }
  if level.y >= road_bottom { return gully_floor(level) }

  is_line = abs(level.y - 442.5) < 7.5
  Ground { terrain: :road, color: hex(if is_line { 0x8f7f55 } else { 0x4c4a58 }), distance: 0.45 }
}

fn beyond_road(level: Vec2) -> Ground {
  if far_trees.has(floor(level.x / grid.pitch).to_int_clamped()) {
    bark = hex(0x39606c).mix(hex(0x7fa0a0), noise(vec2(level.x, level.y / 70)))
    return Ground { terrain: :forest, color: bark, distance: 0.7 }
  }

  for ridge in ridges {
    treetops = 26 * noise(vec2(level.x / 45, ridge.notch))
    below_crest = level.y - (ridge.notch - abs(level.x - ridge.x) * ridge.slope - treetops)
    if below_crest < 0 { continue }
    color = ridge.crest.mix(ridge.foot, smoothstep(0, 130, below_crest) * (0.5 + noise(level / 38)))
    return Ground { terrain: :forest, color, distance: ridge.distance }
  }

  Ground { terrain: :sky, color: hex(0x9ccbe0), distance: 0.6 }
}

fn gully_floor(level: Vec2) -> Ground {
  downstream = level.y - road_bottom
  distance = 0.5 - downstream / 1100
  from_shore = abs(level.x - 925 - 70 * sin(downstream / 75)) - (26 + downstream * 0.36)
  if from_shore < 0 {
    return Ground { terrain: :water, color: ramp(water_colors, 1 + from_shore / 70), distance }
  }

  is_stony = from_shore < 18 or downstream < grid.pitch
  growth = noise(vec2(level.x / 110, level.y / 26)) * 0.75 + smoothstep(130, 10, from_shore) * 0.3
  color = if is_stony { ramp(pebble_colors, noise(level / 11)) } else { ramp(bank_colors, growth) }
  Ground { terrain: :bank, color, distance }
}

test "going down the middle passes sky, forest, road and creek" {
  heights: List<F32> = [50, 300, 440, 850]
  expect heights.map(y => ground_at(vec2(900, y)).terrain) == [:sky, :forest, :road, :water]
}
