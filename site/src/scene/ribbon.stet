// Each of a day's sounds is a ribbon. Its tiles leave their source one by one, on the beat, and are
// laid from left to right in a lane of its own, where they hang until night.
import shading { Rgb, Vec2, smoothstep, vec2 }
import ../mosaic/courses { curve }
import ../mosaic/grid { Cell }
import ../rules/birds
import ../rules/chronicle { Chronicle, Telling }
import ../rules/song { Sound }
import ../rules/timetable { Timetable, beats_a_second }
import ../rules/whistle { Beat }
import ./air { Air, ink, tone_color }
import ./lyrebird { Perch }

// How many seconds a borrowed tile takes to reach the bird.
const borrowing: F32 = 0.8

// `lane` is the cell of its first tile, and `start` is when it begins, in seconds.
pub data Ribbon { key id: Int, telling: Telling, source: Vec2, lane: Cell, start: F32 }

// Where a song's tiles set out from. `perch` is its singer's, if a bird sings it.
table source_for(perch: Perch?, sound: Sound) -> Vec2 {
  some(seat) | _           => seat.beak()
  none       | :jackhammer => vec2(1158, 420)
  none       | :truck      => vec2(1395, 400)
  none       | :chainsaw   => vec2(1305, 400)
  none       | :creek      => vec2(905, 890)
  none       | :rain       => vec2(1010, 0)
  none       | :whistle    => vec2(1010, 895)
}

// Every lane on the wall. `turn` is how many songs the bird has already sung that day. The visitor
// borrows the elder's lane, since no bird sings the whistle on its own day.
table lane_for(perch: Perch?, sound: Sound, turn: Int) -> Cell {
  none                 | :jackhammer | _ => Cell { column: 59, row: 19 }
  none                 | :truck      | _ => Cell { column: 74, row: 15 }
  none                 | :chainsaw   | _ => Cell { column: 51, row: 14 }
  none                 | :creek      | _ => Cell { column: 55, row: 52 }
  none                 | :rain       | _ => Cell { column: 62, row: 7 }
  none or some(:mound) | :whistle    | _ => Cell { column: 54, row: 29 }
  some(:mound)         | _           | 0 => Cell { column: 51, row: 34 }
  some(:mound)         | _           | 1 => Cell { column: 49, row: 24 }
  some(:mound)         | _           | 2 => Cell { column: 35, row: 19 }
  some(:mound)         | _           | 3 => Cell { column: 61, row: 19 }
  some(:mound)         | _           | 4 => Cell { column: 41, row: 13 }
  some(:mound)         | _           | 5 => Cell { column: 68, row: 14 }
  some(:log)           | :whistle    | _ => Cell { column: 69, row: 49 }
  some(:log)           | _           | 0 => Cell { column: 61, row: 39 }
  some(:log)           | _           | 1 => Cell { column: 56, row: 44 }
  else                                   => panic("a bird has more songs than lanes")
}

fn perch_of(telling: Telling) -> Perch? {
  bird = try telling.retelling?.bird
  if bird == birds.elder(telling.day) { Perch.mound } else { Perch.log }
}

pub fn ribbons_for(chronicle: Chronicle, timetable: Timetable) -> List<Ribbon> {
  // Anyone can make up a Telling. These are the chronicle's own, so they've kept its rules.
  claim result.map(ribbon => ribbon.id) == timetable.cues.map(cue => cue.id)
  claim every ribbon in result { chronicle.tellings.get(ribbon.id) == ribbon.telling }

  var ribbons = List<Ribbon>()
  for cue in timetable.cues {
    telling = chronicle.tellings[cue.id]
    (perch, sound) = (perch_of(telling), telling.song.sound)
    turn = ribbons.count(earlier => earlier.telling.retelling?.bird == telling.retelling?.bird)
    (source, lane) = (source_for(perch, sound), lane_for(perch, sound, turn))
    ribbons.push(Ribbon { id: cue.id, telling, source, lane, start: cue.start })
  }

  ribbons
}

// How strongly the ribbons show at an hour, from 0 to 1.
pub fn strength(hour: F32) -> F32 { smoothstep(0.97, 0.87, hour) }

fn Ribbon.flight_seconds(self) -> F32 {
  if @telling.song.sound.is_water { 0.4 } else { 1.2 }
}

fn Ribbon.sounds_at(self, beat: Int) -> F32 { @start + F32(beat) / beats_a_second }

// This is 0 as a tile leaves its source, and 1 as it lands.
fn Ribbon.flown(self, beat: Int, seconds: F32) -> F32 {
  (seconds - @sounds_at(beat)) / @flight_seconds()
}

// A lane of tiles, with a dark hem above and below, and a dark tile at each end. `shown` is how
// strongly the tiles show, and `edging` how strongly the hems and the ends do.
data Band { lane: Cell, shown: F32, edging: F32 }

// `glow` is how much of the tile's color its hem takes on.
fn Band.lay_tile(self, edit air: Air, beat: Int, color: Rgb, glow: F32) {
  cell = @lane.moved(beat, 0)
  air.hem(cell, ink.mix(color, glow), @edging)
  air.tint(cell, color, @shown)
}

fn Band.lay_ends(self, edit air: Air, beats: Int) {
  for end in [-1, beats] { air.tint(@lane.moved(end, 0), ink, @edging) }
}

// The tiles that have landed. A newly swapped tile lights up its hem.
pub fn Ribbon.lay(self, edit air: Air, seconds: F32, clock: F32, shown: F32) {
  band = Band { lane: @lane, shown, edging: shown * 0.8 }
  for beat, tone in @telling.song.tiles {
    if @flown(beat, seconds) < 1 { return }
    is_new = @telling.retelling?.loan?.beat == beat
    band.lay_tile(edit air, beat, tone_color(tone, beat, clock), if is_new { 0.5 } else { 0.1 })
  }

  band.lay_ends(edit air, @telling.song.tiles.size)
}

// The tune that's being made lies where it will once it's whistled, and all else is dimmed.
pub fn lay_draft(edit air: Air, beats: [Beat]) {
  for column in 0..grid.columns {
    for row in 0..grid.rows { air.tint(Cell { column, row }, ink, 0.5) }
  }

  band = Band { lane: lane_for(none, :whistle, 0), shown: 1, edging: 1 }
  for i, beat in beats { band.lay_tile(edit air, i, tone_color(beat.tone, i, 0), 0) }
  band.lay_ends(edit air, beats.size)
}

// A tile in flight. `from` is the id of the ribbon that it belongs to.
data Flier { cell: Cell, beat: Int, from: Int }

// The tiles that are still on their way, and one that the bird is fetching from another ribbon.
fn Ribbon.fliers(self, others: [Ribbon], seconds: F32) -> List<Flier> {
  var fliers = List<Flier>()
  for beat, tone in @telling.song.tiles {
    if tone == :rest { continue }
    cell = in_flight(@source, @lane.moved(beat, 0).center(), @flown(beat, seconds)) else continue
    fliers.push(Flier { cell, beat, from: @id })
  }

  loan = @telling.retelling?.loan else return fliers
  lender = others.first_where(other => other.id == loan.from) else return fliers
  fetched = 1 + (seconds - @sounds_at(loan.beat)) / borrowing
  if in_flight(lender.lane.moved(loan.from_beat, 0).center(), @source, fetched) is some(cell) {
    fliers.push(Flier { cell, beat: loan.beat, from: lender.id })
  }

  fliers
}

pub fn Ribbon.fly(self, edit air: Air, others: [Ribbon], seconds: F32, clock: F32) {
  for flier in @fliers(others, seconds) {
    air.tint(flier.cell, tone_color(@telling.song.tiles[flier.beat], flier.beat, clock), 1)
  }
}

// The song that has a tile flying through a cell, or through one of the eight round it. The nearer
// tile wins, and then the later song.
pub fn flying_near(touched: Cell, ribbons: [Ribbon], seconds: F32) -> Ribbon? {
  nearest = try ribbons
    .flat_map(sung => sung.fliers(ribbons, seconds))
    .filter(flier => squared_distance(flier.cell, touched) <= 2)
    .min_by(flier => (squared_distance(flier.cell, touched), -flier.from))
  ribbons.first_where(sung => sung.id == nearest.from)
}

fn squared_distance(a: Cell, b: Cell) -> Int {
  (a.column - b.column).pow(2) + (a.row - b.row).pow(2)
}

fn in_flight(from: Vec2, to: Vec2, flown: F32) -> Cell? {
  if not (0 <= flown < 1) { return none }

  // The path always bows to the right, which keeps it clear of the elder's tail and of the crew.
  bend = if to.x > from.x { vec2(to.x, from.y) } else { vec2(from.x, to.y) }
  grid.cell_at(curve(from, bend, to).at(flown))
}
