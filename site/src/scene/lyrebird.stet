// How a lyrebird's body is laid in tiles. He's drawn facing right from the root of his tail, and
// then placed on his perch.
import shading { Rgb, Vec2, vec2 }
import ../mosaic/color { hex, ramp }
import ../mosaic/courses { Laid, curve, line, rings }
import ../mosaic/shape { Shape }
import ./piece { Part, Piece }

// The elder has the mound, and a young bird listens from the log.
pub table Perch | x: F32 | y: F32 | size: F32 | facing: F32 {
  mound         | 385    | 712    | 1         | 1
  log           | 1490   | 702    | 0.7       | -1
}

const body_colors = [hex(0x7a5238), hex(0x96785c), hex(0xb3a28c), hex(0x867c78)]
const neck_colors = [hex(0x7d6a5c), hex(0xa89684), hex(0xc08a5e)]
const leg_color = hex(0x9a938c)
pub const beak_color = hex(0xd6c9a8)

// Each generation takes the next of these. A green or a dark one would be lost against the bank.
table Wing | light: u32 | middle: u32 | dark: u32 {
  chestnut | 0xb8743f   | 0x94502c    | 0x6b3520
  blue     | 0x6aa6ee   | 0x3f76cc    | 0x28498f
  gold     | 0xfbe26a   | 0xe6c032    | 0xb8901c
  wine     | 0xc83a62   | 0x9c2048    | 0x661430
  teal     | 0x6ee6e6   | 0x36bcc8    | 0x208896
  ivory    | 0xfdfaf0   | 0xe6e4dc    | 0xb8bcc0
}

// `shade` goes from 0 at the wing's lightest feather to 1 at its darkest.
pub fn wing_color(bird: Int, shade: F32) -> Rgb {
  wing = Wing.all[bird % Wing.all.size]
  ramp([hex(wing.light), hex(wing.middle), hex(wing.dark)], shade)
}

pub fn Perch.place(self, point: Vec2) -> Vec2 { vec2(@x, @y) + point * vec2(@facing, 1) * @size }

pub fn Perch.beak(self) -> Vec2 { @place(vec2(272, -114)) }

pub fn Perch.piece(self, shape: Shape, part: Part) -> Piece {
  Shape { a, b, c, d } = shape
  Piece { shape: Shape { a: @place(a), b: @place(b), c: @place(c), d: @place(d) }, part }
}

pub fn Perch.bird(self) -> List<Piece> { @head() + @wing() + @body() + @legs() }

fn Perch.feathers(self, tiles: [Laid], color: fn(Laid) -> Rgb) -> List<Piece> {
  tiles.map(laid => @piece(laid.shape, :plumage(self, color(laid))))
}

// A smaller bird has fewer courses, so that his tiles aren't too fine to see.
fn Perch.courses(self, full_grown: F32) -> Int { (full_grown * @size).round().to_int_clamped() }

fn Perch.head(self) -> List<Piece> {
  eye = rings(vec2(218, -117), vec2(8.5, 8.5), 1)
  pupil = @piece(Shape.square(vec2(218, -117), 9), :plumage(self, hex(0x08080c)))
  shut = line(vec2(232, -108), vec2(268, -122)).band([9, 4], 1, 40)
  open = line(vec2(229, -102), vec2(266, -98)).band([10, 3], 1, 40)
  [pupil]
    + @feathers(eye, _ => hex(0xe0dcd0))
    + @feathers(rings(vec2(212, -112), vec2(27, 22), @courses(3)), _ => hex(0x94806e))
    + @feathers(line(vec2(232, -117), vec2(274, -130)).band([12, 3], 1, 40), _ => beak_color)
    + shut.map(laid => @piece(laid.shape, :jaw(self, false)))
    + open.map(laid => @piece(laid.shape, :jaw(self, true)))
}

fn Perch.wing(self) -> List<Piece> {
  spine = curve(vec2(146, -8), vec2(85, 32), vec2(8, 14))
  spine.band([14, 50, 54, 38, 6], @courses(5), 21).map(laid => {
    @piece(laid.shape, :wing(self, laid.along * 0.6 + (1 - laid.across) * 0.5))
  })
}

fn Perch.body(self) -> List<Piece> {
  trunk = curve(vec2(-16, -6), vec2(90, 52), vec2(172, -22))
  neck = curve(vec2(160, -11), vec2(204, -50), vec2(206, -105))
  @feathers(
    trunk.band([28, 68, 94, 88, 54], @courses(9), 13),
    laid => ramp(body_colors, laid.across),
  ) + @feathers(neck.band([58, 37, 31], @courses(5), 12), laid => ramp(neck_colors, laid.across))
}

fn Perch.legs(self) -> List<Piece> {
  @leg(vec2(72, 55), vec2(54, 80), vec2(64, 106))
    + @leg(vec2(104, 55), vec2(102, 82), vec2(124, 109))
}

fn Perch.leg(self, hip: Vec2, heel: Vec2, foot: Vec2) -> List<Piece> {
  thigh = line(hip, heel).band([22, 9], 1, 12)
  shank = line(heel, foot).band([8, 7], 1, 14)
  toes = curve(foot + vec2(-16, 5), foot - vec2(0, 4), foot + vec2(30, 5)).band([4, 8, 4], 1, 14)
  @feathers(thigh + shank + toes, _ => leg_color)
}
