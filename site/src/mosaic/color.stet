// Colors are mixed as they're shown, like paint, and not in linear light.
import shading { Rgb, rgb }

pub fn hex(code: u32) -> Rgb {
  rgb(F32((code >> 16) & 255), F32((code >> 8) & 255), F32(code & 255)) / 255
}

// The color that's `along` of the way through several, from 0 to 1.
pub fn ramp(colors: [Rgb], along: F32) -> Rgb {
  place = along.clamp(0, 1) * F32(colors.size - 1)
  first = place.to_int_clamped(0, colors.size - 2)
  colors[first].mix(colors[first + 1], place - F32(first))
}

expect hex(0xff0033) == rgb(1, 0, 0.2)
expect ramp([rgb(1, 0, 0), rgb(0, 1, 0), rgb(0, 0, 1)], 0.75) == rgb(0, 0.5, 0.5)
expect ramp([rgb(1, 0, 0), rgb(0, 1, 0), rgb(0, 0, 1)], 0.375) == rgb(0.25, 0.75, 0)
expect ramp([rgb(1, 0, 0), rgb(0, 1, 0)], 7) == rgb(0, 1, 0)
