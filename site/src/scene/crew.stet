// The road crew appears on a patch of small tiles, one to each letter of the drawings below.
import shading { Rgb, Vec2, floor, fract, smoothstep }
import ../mosaic/color { hex }
import ../mosaic/grid { Cell }
import ../rules/calendar
import ../rules/chronicle { Chronicle }
import ../rules/song { Sound }
import ../rules/timetable { Timetable }
import ./piece { Piece }

// A small tile's place, in half cells.
pub data Spot { x: Int, y: Int }

data Drawing { left: Int, top: Int, rows: List<Text> }

fn drawing(left: Int, top: Int, letters: Str) -> Drawing {
  Drawing { left, top, rows: letters.lines().map(row => Text(row)) }
}

const driller = drawing(149, 44, """
    ....YYY....
    ...YYYYY...
    ..YYYYYYY..
    ...KSSSK...
    ....SSS....
    ..VVVVVVV..
    .VVWVVVWVV.
    VV.WVVVW.VV
    VV.VVVVV.VV
    .SKKKOKKKS.
    ...BOOOB...
    ..BBOOOBB..
    ..BBOOOBB..
    ..BB.G.BB..
    .BB..G..BB.
    .KK..G..KK.
    KKK..G..KKK
    """)

const sawyer = drawing(162, 44, """
    ...YYY.........
    ..YYYYY........
    ..YYYYYY.......
    ...KSS.........
    ...SSS.........
    ..VVVV.........
    .VVVVVV........
    .VWVVVVV.K.....
    .WWWW.VSRRK....
    .VVVV..RRRGGGGG
    .BBBB..RRRGGGG.
    .BBBBB.........
    .BB.BB....TTT..
    .BB.BB...TtttT.
    BB..BB...TtTtT.
    KK..KK...TtttT.
    KKK.KKK...TTT..
    """)

const truck = drawing(186, 44, """
    .......gGg............L.......
    ....gGgggggGg........YYYYY....
    ..ggggGggggggggg....YYYYYYY...
    yyyyyyyyyyyyyyyyyyy.YYCCCCY...
    YYyYYYyYYYyYYYyYYYy.YYCCCCCY..
    YYyYYYyYYYyYYYyYYYy.YYCCCCCY..
    YYyYYYyYYYyYYYyYYYy.YYYYYYYYYY
    .YyYYYyYYYyYYYyYYYy.YYKYYYYYYW
    .yyyyyyyyyyyyyyyyyy.YYYYYYYYYY
    LKKKKKKKKKKKKKKKKKKKyyyyyyyyyy
    Rgggggggggggggggggggyyyyyyyygg
    ...KKK...KKK...........KKK....
    ..KKKKK.KKKKK.........KKKKK...
    ..KKGKK.KKGKK.........KKGKK...
    ..KKKKK.KKKKK.........KKKKK...
    ...KKK...KKK...........KKK....
    """)

// They forget this when they go.
const cone = drawing(178, 54, """
    ...O...
    ...O...
    ..WWW..
    ..OOO..
    .WWWWW.
    .OOOOO.
    OOOOOOO
    """)

table paint(letter: u8) -> u32? {
  'Y'  => 0xf7c52e
  'y'  => 0xb9821c
  'O'  => 0xff7a1a
  'R'  => 0xe03040
  'V'  => 0xd4f03c
  'W'  => 0xf5f5ee
  'S'  => 0xd9a07a
  'B'  => 0x3f6ac0
  'C'  => 0xb5e3f0
  'K'  => 0x15151a
  'G'  => 0xc3c8cc
  'g'  => 0x77787f
  'T'  => 0x6b4226
  't'  => 0xd9b47c
  else => none
}

// The truck is off the wall once it has gone this many half cells.
const way_out: F32 = 50

pub fn pieces() -> List<Piece> {
  var patch = List<Piece>()
  for row in 21..31 {
    for column in 74..117 {
      cell = Cell { column, row }
      for shape in cell.shapes(2) {
        patch.push(Piece { shape, part: :worksite(spot_at(shape.center())) })
      }
    }
  }

  patch
}

fn spot_at(at: Vec2) -> Spot {
  halves = grid.leveled(at) / (grid.pitch / 2)
  Spot { x: floor(halves.x).to_int_clamped(), y: floor(halves.y).to_int_clamped() }
}

// `workers` falls from 1 to 0 as they pack up. `jolted` is the machine that's kicking just now.
pub data Crew { workers: F32, truck_driven: Int, jolted: Sound? }

pub fn Crew.new(chronicle: Chronicle, timetable: Timetable, seconds: F32) -> Crew {
  // This counts in days from the start of their last one.
  time = F32(timetable.day - (calendar.crew_days - 1)) + timetable.hour(seconds)
  running = timetable.sounding(chronicle, seconds).filter(telling => telling.retelling is none)
  Crew {
    workers: smoothstep(0.55, 0.51, time),
    truck_driven: (smoothstep(0.55, 0.7, time) * way_out).to_int_clamped(),
    jolted: if fract(seconds * 5) < 0.5 { running.first()?.song.sound } else { none },
  }
}

pub fn Crew.color_at(self, spot: Spot, grain: F32) -> Rgb? {
  letter = truck.letter(spot.x - @truck_driven, spot.y)
  if letter == 'L' {
    return hex(if @jolted == :truck { 0xffffff } else { 0xa8641c })
  }

  if letter != '.' { return paint(letter).map(hex) }
  if grain >= @workers { return none }
  @worker_color(driller, :jackhammer, spot) else @worker_color(sawyer, :chainsaw, spot)
}

fn Crew.worker_color(self, worker: Drawing, tool: Sound, spot: Spot) -> Rgb? {
  paint(worker.letter(spot.x, if @jolted == tool { spot.y + 1 } else { spot.y })).map(hex)
}

pub fn cone_color_at(spot: Spot) -> Rgb? { paint(cone.letter(spot.x, spot.y)).map(hex) }

pub fn is_cone_tip(spot: Spot) -> Bool { spot.y == cone.top }

fn Drawing.letter(self, x: Int, y: Int) -> u8 { @rows.get(y - @top)?.bytes.get(x - @left) else '.' }
