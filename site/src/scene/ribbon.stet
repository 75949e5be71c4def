// Each of a day's sounds is a ribbon. Its tiles leave their source one by one, on the beat, and are
// laid from left to right in a lane of its own, where they hang until night.
import shading { Vec2, smoothstep, vec2 }
import ../mosaic/courses { curve }
import ../mosaic/grid { Cell }
import ../rules/birds
import ../rules/chronicle { Chronicle, Telling }
import ../rules/song { Sound }
import ../rules/timetable { Timetable, beats_a_second }
import ../rules/whistle { Beat }
import ./air { Air, ink, tone_color }
import ./lyrebird { Perch }

// How many seconds a borrowed tile takes to reach the bird.
const borrowing: F32 = 0.8

// `lane` is the cell of its first tile, and `start` is when it begins, in seconds.
pub data Ribbon { key id: Int, telling: Telling, source: Vec2, lane: Cell, start: F32 }

fn lane(column: Int, row: Int) -> Cell { Cell { column, row } }

table home(sound: Sound) -> (Vec2, Cell) {
  :jackhammer => (vec2(1158, 420), lane(59, 19))
  :truck      => (vec2(1395, 400), lane(74, 15))
  :chainsaw   => (vec2(1305, 400), lane(51, 14))
  :creek      => (vec2(905, 890), lane(55, 52))
  :rain       => (vec2(1010, 0), lane(62, 7))
  :whistle    => (vec2(1010, 895), whistle_lane(:mound))
}

fn lanes(perch: Perch) -> List<Cell> {
  match perch {
    :mound => [lane(51, 34), lane(49, 24), lane(35, 19), lane(61, 19), lane(41, 13), lane(68, 14)]
    :log => [lane(61, 39), lane(56, 44)]
  }
}

// The visitor borrows the elder's, since no bird sings the whistle on its own day.
fn whistle_lane(perch: Perch) -> Cell {
  match perch {
    :mound => lane(54, 29)
    :log => lane(69, 49)
  }
}

pub fn ribbons_for(chronicle: Chronicle, timetable: Timetable) -> List<Ribbon> {
  // Anyone can make up a Telling. These are the chronicle's own, so they've kept its rules.
  claim result.map(ribbon => ribbon.id) == timetable.cues.map(cue => cue.id)
  claim every ribbon in result { chronicle.tellings.get(ribbon.id) == ribbon.telling }

  var ribbons = List<Ribbon>()
  for cue in timetable.cues {
    telling = chronicle.tellings[cue.id]
    (source, first_cell) = if telling.retelling?.bird is some(bird) {
      perch: Perch = if bird == birds.elder(telling.day) { :mound } else { :log }
      sung = ribbons.count(earlier => earlier.telling.retelling?.bird == bird)
      (
        perch.beak(),
        if telling.song.sound == :whistle { whistle_lane(perch) } else { lanes(perch)[sung] },
      )
    } else {
      home(telling.song.sound)
    }

    ribbons.push(Ribbon { id: cue.id, telling, source, lane: first_cell, start: cue.start })
  }

  ribbons
}

// How strongly the ribbons show at an hour, from 0 to 1.
pub fn strength(hour: F32) -> F32 { smoothstep(0.97, 0.87, hour) }

fn Ribbon.flight_seconds(self) -> F32 {
  if @telling.song.sound.is_water { 0.4 } else { 1.2 }
}

fn Ribbon.sounds_at(self, beat: Int) -> F32 { @start + F32(beat) / beats_a_second }

// This is 0 as a tile leaves its source, and 1 as it lands.
fn Ribbon.flown(self, beat: Int, seconds: F32) -> F32 {
  (seconds - @sounds_at(beat)) / @flight_seconds()
}

// The tiles that have landed, between dark hems. A newly swapped tile lights up its hem.
pub fn Ribbon.lay(self, edit air: Air, seconds: F32, clock: F32, shown: F32) {
  tiles = @telling.song.tiles
  for beat, tone in tiles {
    if @flown(beat, seconds) < 1 { return }
    (cell, color) = (@lane.moved(beat, 0), tone_color(tone, beat, clock))
    is_new = @telling.retelling?.loan?.beat == beat
    air.hem(cell, ink.mix(color, if is_new { 0.5 } else { 0.1 }), shown * 0.8)
    air.tint(cell, color, shown)
  }

  for end in [-1, tiles.size] { air.tint(@lane.moved(end, 0), ink, shown * 0.8) }
}

// The tune that's being made lies where it will once it's whistled, and all else is dimmed.
pub fn lay_draft(edit air: Air, beats: [Beat]) {
  for column in 0..grid.columns {
    for row in 0..grid.rows { air.tint(Cell { column, row }, ink, 0.5) }
  }

  (_, first) = home(:whistle)
  for i, beat in beats {
    air.hem(first.moved(i, 0), ink, 1)
    air.tint(first.moved(i, 0), tone_color(beat.tone, i, 0), 1)
  }

  for end in [-1, beats.size] { air.tint(first.moved(end, 0), ink, 1) }
}

// A tile in flight. `from` is the id of the ribbon that it belongs to.
data Flier { cell: Cell, beat: Int, from: Int }

// The tiles that are still on their way, and one that the bird is fetching from another ribbon.
fn Ribbon.fliers(self, others: [Ribbon], seconds: F32) -> List<Flier> {
  var fliers = List<Flier>()
  for beat, tone in @telling.song.tiles {
    if tone == :rest { continue }
    cell = in_flight(@source, @lane.moved(beat, 0).center(), @flown(beat, seconds)) else continue
    fliers.push(Flier { cell, beat, from: @id })
  }

  loan = @telling.retelling?.loan else return fliers
  lender = others.first_where(other => other.id == loan.from) else return fliers
  fetched = 1 + (seconds - @sounds_at(loan.beat)) / borrowing
  if in_flight(lender.lane.moved(loan.from_beat, 0).center(), @source, fetched) is some(cell) {
    fliers.push(Flier { cell, beat: loan.beat, from: lender.id })
  }

  fliers
}

pub fn Ribbon.fly(self, edit air: Air, others: [Ribbon], seconds: F32, clock: F32) {
  for flier in @fliers(others, seconds) {
    air.tint(flier.cell, tone_color(@telling.song.tiles[flier.beat], flier.beat, clock), 1)
  }
}

// The song that has a tile flying through a cell, or through one of the eight round it. The nearer
// tile wins, and then the later song.
pub fn flying_near(touched: Cell, ribbons: [Ribbon], seconds: F32) -> Ribbon? {
  nearest = try ribbons
    .flat_map(sung => sung.fliers(ribbons, seconds))
    .filter(flier => squared_distance(flier.cell, touched) <= 2)
    .min_by(flier => (squared_distance(flier.cell, touched), -flier.from))
  ribbons.first_where(sung => sung.id == nearest.from)
}

fn squared_distance(a: Cell, b: Cell) -> Int {
  (a.column - b.column).pow(2) + (a.row - b.row).pow(2)
}

fn in_flight(from: Vec2, to: Vec2, flown: F32) -> Cell? {
  if not (0 <= flown < 1) { return none }

  // The path always bows to the right, which keeps it clear of the elder's tail and of the crew.
  bend = if to.x > from.x { vec2(to.x, from.y) } else { vec2(from.x, to.y) }
  grid.cell_at(curve(from, bend, to).at(flown))
}
