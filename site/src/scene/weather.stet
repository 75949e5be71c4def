// The light, the mist and the season at one moment.
import shading { Rgb, mix, rgb, saturate, smoothstep }
import ../mosaic/color { hex, ramp }
import ../mosaic/courses { taper }
import ../rules/calendar { Season }

const first_moss_day: F32 = 3
const days_to_cover_road: F32 = 24

// The sky at each tenth of the day.
table Hour    | light: u32 | zenith: u32 | horizon: u32 | haze: u32 | mist: F32 | night: F32 {
  small_hours | 0x5c73b8   | 0x0c1440    | 0x27397a     | 0x56699f  | 0.55      | 1
  first_light | 0xc4aac8   | 0x3b3a85    | 0xf0808a     | 0xc79ab8  | 0.95      | 0.1
  sunrise     | 0xf5d2c4   | 0x6a62a8    | 0xffa878     | 0xf0bcb0  | 1         | 0
  early       | 0xffe6cc   | 0x6f84c0    | 0xffc78c     | 0xf5d5b8  | 0.85      | 0
  morning     | 0xfff2da   | 0x6c9bcc    | 0xffdca0     | 0xf0e2c4  | 0.7       | 0
  noon        | 0xfffae8   | 0x68a8d2    | 0xfbe9bd     | 0xe4e8d4  | 0.5       | 0
  afternoon   | 0xffffff   | 0x62acdc    | 0xcfe8e6     | 0xd8e8e4  | 0.2       | 0
  dusk        | 0xe0ac9c   | 0x4a4690    | 0xf5854f     | 0xc88c88  | 0.15      | 0.05
  evening     | 0x647cc0   | 0x111a4c    | 0x38408a     | 0x5d6ea8  | 0.25      | 1
  midnight    | 0x5c78bc   | 0x0a1238    | 0x1f3270     | 0x5a70a8  | 0.4       | 1
}

// The day ends as it began.
const hours = Hour.all[..] + [Hour.small_hours]

// What a season does to the leaves, and how misty it is.
data Climate { leaf_tint: Rgb, frost: F32, mist: F32 }

table climate(season: Season) -> Climate {
  :autumn => Climate { leaf_tint: rgb(1.22, 0.95, 0.8), frost: 0, mist: 0.7 }
  :winter => Climate { leaf_tint: rgb(0.72, 0.9, 1.45), frost: 1, mist: 1 }
  :spring => Climate { leaf_tint: rgb(0.98, 1.1, 0.95), frost: 0, mist: 0.6 }
  :summer => Climate { leaf_tint: rgb(0.85, 0.96, 0.8), frost: 0, mist: 0.3 }
}

// `clock` is in seconds, and moves the mist and the water. The other numbers go from 0 to 1.
pub data Weather {
  clock: F32,
  light: Rgb,
  zenith: Rgb,
  horizon: Rgb,
  haze: Rgb,
  leaf_tint: Rgb,
  frost: F32,
  mist: F32,
  night: F32,
  rain: F32,
  moss: F32,
  moon_fullness: F32,
}

pub fn Weather.new(day: Int, hour: F32, is_raining: Bool, clock: F32) -> Weather {
  rain = if is_raining { smoothstep(0, 0.04, hour) * smoothstep(0.68, 0.55, hour) } else { 0 }

  // One season turns into the next overnight.
  (today, tomorrow) = (climate(calendar.season(day)), climate(calendar.season(day + 1)))
  turning = smoothstep(0.8, 1, hour)
  nights_past = if hour < 0.5 { day + 4 } else { day }
  Weather {
    clock,
    light: ramp(hours.map(at => hex(at.light)), hour).mix(hex(0xa8b8cc), rain * 0.4),
    zenith: ramp(hours.map(at => hex(at.zenith)), hour).mix(hex(0x3d4a63), rain * 0.7),
    horizon: ramp(hours.map(at => hex(at.horizon)), hour).mix(hex(0x8494a8), rain * 0.7),
    haze: ramp(hours.map(at => hex(at.haze)), hour).mix(hex(0x93a5b8), rain * 0.7),
    leaf_tint: today.leaf_tint.mix(tomorrow.leaf_tint, turning),
    frost: mix(today.frost, tomorrow.frost, turning),
    mist: taper(hours.map(at => at.mist), hour) * mix(today.mist, tomorrow.mist, turning),
    night: taper(hours.map(at => at.night), hour),
    rain,
    moss: saturate((F32(day) + hour - first_moss_day) / days_to_cover_road),
    moon_fullness: 1 - F32(nights_past * 2 % 5) * 0.18,
  }
}

test "each day begins just as the last one ended" {
  day = each(0..8)
  (before, after) = (Weather(day, 1, true, 0), Weather(day + 1, 0, false, 0))
  expect before.light.r.is_near(after.light.r, 0.001) and before.mist.is_near(after.mist, 0.001)
  expect before.frost == after.frost and before.rain == after.rain
  expect before.moss == after.moss and before.moon_fullness == after.moon_fullness
}
