// The sun and the moon take turns in one rosette of tiles.
import shading { Rgb, Vec2, noise, sin, smoothstep, vec2 }
import ../mosaic/color { hex }
import ../mosaic/courses { rings }
import ./piece { Piece }
import ./weather { Weather }

const rosette = vec2(1275, 92)
const disk_radius: F32 = 45

const sun = hex(0xffeeb0)
pub const moon = hex(0xe9f0ff)

pub fn pieces() -> List<Piece> {
  rings(rosette, vec2(85, 85), 8).map(laid => Piece { shape: laid.shape, part: :backdrop })
}

// How much of the sun's or the moon's light falls on a place. It comes down in shafts.
pub fn beam_at(at: Vec2) -> F32 {
  away = at - rosette
  shaft = smoothstep(0.42, 0.75, noise(vec2(away.y.atan2(away.x) * 8, 3)))
  shaft * smoothstep(1350, 100, away.length())
}

pub fn color(at: Vec2, grain: F32, weather: Weather) -> Rgb {
  air = weather.zenith.mix(weather.horizon, smoothstep(-20, 220, at.y))
  lamp = sun.mix(moon, weather.night)
  clearness = 1 - weather.rain * 0.85
  distance = (at - rosette).length()
  if distance < disk_radius {
    shadow = rosette + vec2(-1.9, -0.7) * disk_radius * weather.moon_fullness
    shade = if (at - shadow).length() < disk_radius { weather.night * 0.8 } else { 0 }
    return air.mix(lamp, clearness * (1 - shade))
  }

  twinkle = 0.6 + 0.3 * sin(weather.clock * 2 + grain * 900)
  star = if grain > 0.975 { weather.night * twinkle } else { 0 }
  air.mix(lamp, clearness * max(star, 0.36 * smoothstep(170, 20, distance)))
}
