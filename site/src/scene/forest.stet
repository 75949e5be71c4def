// Where each plant grows. They keep to the sides, and leave the middle of the gully for the songs.
import shading { vec2 }
import ../mosaic/courses { curve }
import ./piece { Piece }
import ./plants { fern, fern_trunk, fiddlehead, gum_bough, gum_trunk, log, mound, stone }

// Each list has the nearest things first.
pub fn floor() -> List<Piece> {
  fern(vec2(40, 925), 250, 5, -0.3, 1.2)
    + fern(vec2(1745, 925), 270, 5, -1.2, 0.3)
    + fern(vec2(1235, 925), 135, 5, -0.9, 1.0)
    + fiddlehead(vec2(655, 905), 190, 1)
    + fiddlehead(vec2(628, 910), 140, -1)
    + fiddlehead(vec2(1450, 915), 150, -1)
    + stone(vec2(680, 885), vec2(62, 40))
    + stone(vec2(1125, 868), vec2(56, 38))
    + stone(vec2(1150, 808), vec2(50, 40))
    + mound(vec2(420, 915), vec2(255, 100))
    + log(curve(vec2(1150, 812), vec2(1450, 790), vec2(1820, 830)))
}

pub fn canopy() -> List<Piece> {
  fiddlehead(vec2(222, 220), 190, 1)
    + fiddlehead(vec2(205, 220), 150, -1)
    + fiddlehead(vec2(1650, 190), 160, -1)
    + fern(vec2(215, 215), 320, 11, -1.75, 1.75)
    + fern_trunk(curve(vec2(215, 210), vec2(135, 500), vec2(150, 900)))
    + fern(vec2(1655, 185), 265, 9, -1.7, 1.7)
    + fern_trunk(curve(vec2(1655, 180), vec2(1705, 500), vec2(1680, 830)))
    + gum_trunk(curve(vec2(45, -10), vec2(55, 450), vec2(30, 900)), 92)
    + gum_trunk(curve(vec2(1775, -10), vec2(1765, 450), vec2(1785, 900)), 74)
    + gum_bough(curve(vec2(80, 30), vec2(400, -35), vec2(760, 8)))
    + gum_bough(curve(vec2(1750, 25), vec2(1580, -25), vec2(1390, 6)))
}
