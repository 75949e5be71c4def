// What the scene's tests share with the page's.
import shading { Rgb, rgb }
import ../mosaic/color { hex }
import ../rules/chronicle { Chronicle }
import ../rules/song { Tone }
import ../rules/story { Story }
import ../rules/timetable { Timetable }
import ./air { tone_code }
import ./gully { Tile }
import ./picture { Picture }

// The page tests open the story with this seed.
pub const usual_seed = 7

pub fn told_through(day: Int, seed: Int = usual_seed) -> Chronicle {
  var story = Story(seed)
  story.tell_through(day)
  story.chronicle
}

pub fn noon_of(day: Int, clock: F32 = 0) -> Picture {
  told = told_through(day)
  today = Timetable(told, day)
  Picture(told, today, today.noon, clock)
}

// The colors that the canvas is given for these tiles.
pub fn shown_on(tiles: [Tile], moment: Picture) -> List<Rgb> {
  moment.colors(tiles).map(bytes => {
    rgb(F32(bytes & 255), F32((bytes >> 8) & 255), F32((bytes >> 16) & 255)) / 255
  })
}

// A plain model of a stack: the tiles of every ancestor, leaving out a bird's own repeats.
pub fn line_of(told: Chronicle, id: Int) -> List<List<Tone>> {
  child = told.tellings[id]
  retelling = child.retelling else return [child.song.tiles]
  parent = told.tellings[retelling.parent]
  var line = line_of(told, retelling.parent)
  if parent.song != child.song or parent.retelling?.bird != retelling.bird {
    line.insert(0, child.song.tiles)
  }

  line
}

pub fn brightness(color: Rgb) -> F32 { max(color.r, max(color.g, color.b)) }

pub fn difference(a: Rgb, b: Rgb) -> F32 {
  (a.r - b.r).abs() + (a.g - b.g).abs() + (a.b - b.b).abs()
}

// Any dark tile is a rest. It's none if the color could be taken for two tones, or for no tone.
pub fn tone_shown_by(color: Rgb) -> Tone? {
  if brightness(color) < 0.28 { return Tone.rest }
  alike = Tone.all.filter(tone => is_shade_of(color, hex(tone_code(tone))))
  if alike.size == 1 { alike[0] } else { none }
}

// Grain and ripple make a tile up to a quarter brighter or darker.
fn is_shade_of(color: Rgb, plain: Rgb) -> Bool {
  for percent in 75..=125 by 2 {
    if difference(clipped(color), clipped(plain * F32(percent) / 100)) < 0.08 { return true }
  }

  false
}

fn clipped(color: Rgb) -> Rgb { rgb(min(color.r, 1), min(color.g, 1), min(color.b, 1)) }
