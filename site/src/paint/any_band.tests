// The brush goes on while the lines ahead have room, whatever the band and whichever way it's
// going.
import ../rules/floor { Floor }
import ../rules/line { Line, Style }
import ../rules/pin { Pin }
import ../rules/point { Point }
import ../rules/samples { Degrees, direction, floor_of, ring, stripe }
import ./painter { lead, paint, reaches, tip, whole }
import ./stroke { Stroke }
import ./vector { Vector }

const middle = Vector(6400.0, 3600.0)

// This many lines lie across the brush's way, which is as many as fit at every angle.
type Count = Int where 1 <= it <= 32
type Gap = Int where 142 <= it <= 260
type Slant = Int where -30 <= it <= 30

// Stripes or nested rings, that the brush meets at a slant.
data Band { count: Count, gap: Gap, is_closed: Bool, facing: Degrees, slant: Slant }

fn Band.pitch(self) -> F64 { F64(min(@gap, 4700 / @count)) }

fn Band.thickness(self) -> F64 {
  if @is_closed { 2.0 * @radius((@count - 1) / 2) } else { @pitch() * F64(@count - 1) }
}

fn Band.radius(self, index: Int) -> F64 { 200.0 + @pitch() * F64(index) }

fn Band.past(self, place: Vector, distance: F64) -> Vector {
  place.plus(direction(@facing).times(distance))
}

// A floor with this band on it, whose nearest line passes through `front`.
fn Band.floor(self, front: Vector) -> Floor {
  lines = if @is_closed {
    List.filled_by((@count + 1) / 2, i => ring(@past(front, @thickness() / 2.0), @radius(i)))
  } else {
    List.filled_by(@count, i => stripe(@past(front, @pitch() * F64(i)), @facing))
  }

  floor_of(lines)
}

// The place on the brush's way that's this far beyond the band's front.
fn Band.way(self, front: Vector, distance: F64) -> Vector {
  front.plus(direction(@facing + @slant).times(distance))
}

fn gives_way(band: Band) -> Bool {
  front = band.past(middle, -2900.0)
  var floor = band.floor(front)
  reaches(edit floor, whole(band.way(front, -250.0)), whole(band.way(front, 700.0)))
}

test "any band with bare floor behind it gives way" (band: Band) {
  set_time_limit(120s)
  expect gives_way(band)
}

test "any band that has been pushed stays exactly as it is while the brush is busy elsewhere" (
  band: Band,
  heading: Degrees,
) {
  set_time_limit(120s)
  front = band.past(middle, -2900.0)
  var floor = band.floor(front)
  _ = paint(edit floor, [whole(band.way(front, -250.0)), whole(band.way(front, 300.0))])
  pushed = copy floor.lines

  // In a far corner, one stroke lands on another and pushes it.
  corner = Vector(11_800.0, 1000.0)
  expect reaches(edit floor, (11_800, 600), (11_800, 1400))
  expect paint(edit floor, [whole(corner), whole(corner.plus(direction(heading).times(500.0)))])
    == :lifted
  expect floor.lines[..pushed.size] == pushed
}

test "a band that's too tight to flow gives way" {
  expect gives_way(Band { count: 23, gap: 146, is_closed: false, facing: 203, slant: 0 })
  expect gives_way(Band { count: 19, gap: 146, is_closed: true, facing: 0, slant: 0 })
}

test "a band as thick as the floor can hold gives way" {
  set_time_limit(120s)
  stripes = List.filled_by(72, i => stripe(Vector(500.0 + 150.0 * F64(i), 3600.0), 0))
  rings = List.filled_by(22, i => ring(Vector(4000.0, 3600.0), 200.0 + 150.0 * F64(i)))
  var floor = floor_of(each(stripes, rings))
  expect reaches(edit floor, (300, 3600), (1400, 3600))
}

// Whether some straight way on from the brush gets to the edge or a pin without leaving the lines.
// In a packed band, no place is much more than half a gap and half a link from a bead.
fn is_packed_ahead(floor: Floor, heading: Int) -> Bool {
  beads = floor.lines.flat_map(line => line.beads.map(bead => Vector.of(bead)))
  for turn in -80..=80 by 5 {
    var place = tip(floor)
    while beads.any(bead => bead.distance(place) < 120.0) {
      is_at_edge = not (130.0 < place.x < 12_670.0 and 130.0 < place.y < 7070.0)
      if is_at_edge or floor.pins.any(pin => pin.holds(place.rounded())) { return true }
      place = place.plus(direction(heading + turn).times(40.0))
    }
  }

  false
}

// The way from the floor's middle to its edge, in the direction that the band faces.
fn Band.to_edge(self) -> F64 {
  way = direction(@facing)
  min(6400.0 / max(way.x.abs(), 0.01), 3600.0 / max(way.y.abs(), 0.01))
}

test "the brush stops only where the lines are packed up to a pin or the edge" (
  drawn: Band,
  is_pinned: Bool,
) {
  set_time_limit(120s)

  // Against the edge, the band lies square to it, so that all of the band is on the floor.
  band = if is_pinned { drawn } else { Band { ..drawn, facing: drawn.facing / 90 * 90 } }
  back = band.past(middle, if is_pinned { 2400.0 } else { band.to_edge() - 500.0 })
  front = band.past(back, -band.thickness())
  var floor = band.floor(front)
  if is_pinned { floor.add_pin(Pin { at: band.past(back, 650.0).rounded() }) }

  stage = paint(edit floor, [whole(band.way(front, -250.0)), whole(band.way(front, 1300.0))])
  expect stage == :lifted
    or (stage == :stopped and is_packed_ahead(floor, band.facing + band.slant))
}

// In a corner, a line is wedged between two pinned ones, with no room for the beads that it's due.
fn with_tight_spot(floor: Floor) -> Floor {
  row = [(300, 770, 7), (359, 900, 6), (300, 1030, 7)].map(((x, y, beads)) => {
    Line { beads: List.filled_by(beads, i => Point(x + 118 * i, y)) }
  })

  pins = [270, 1530].map(y => Pin { at: Point(654, y), reach: 620 })
  floor_of(floor.lines + row, floor.pins + pins)
}

// Stripes that are pinned at their ends have to stretch to give way.
fn pinned_stripes(count: Int, facing: Int) -> Floor {
  lines = List.filled_by(count, i => {
    stripe(middle.plus(direction(facing).times(200.0 * F64(i) - 1200.0)), facing, beads: 41)
  })

  pins = lines.flat_map(line => [Pin { at: line.beads[0] }, Pin { at: line.beads[40] }])
  floor_of(lines, pins)
}

test "a tight spot in a far corner doesn't stop the brush" {
  var floor = with_tight_spot(pinned_stripes(1, 0))
  expect reaches(edit floor, (4900, 3600), (7500, 3600))
}

type Few = Int where 1 <= it <= 6

test "stripes stretch any way that they're pushed, however tight it is elsewhere" (
  count: Few,
  facing: Degrees,
  is_tight_elsewhere: Bool,
) {
  set_time_limit(120s)
  var floor = pinned_stripes(count, facing)
  if is_tight_elsewhere { floor = with_tight_spot(floor) }
  way = direction(facing)
  expect reaches(
    edit floor,
    whole(middle.plus(way.times(-1500.0))),
    whole(middle.plus(way.times(700.0))),
  )
}

// Taps this many hundredths of the way through a band.
fn parts_for_tap(band: Band, depth: Int) -> Bool {
  front = band.past(middle, -band.thickness() / 2.0)
  var floor = band.floor(front)
  paint(edit floor, [whole(band.past(front, band.thickness() * F64(depth) / 100.0))]) == :lifted
}

test "a tight band parts for a brush that lands in it" {
  (count, gap, is_closed, facing, depth) = each(
    (11, 146, false, 1, 0),
    (31, 156, false, 1, 0),
    (12, 142, false, 0, 0),
    (23, 142, true, 284, 19),
    (31, 142, true, 345, 55),
  )
  expect parts_for_tap(Band { count, gap, is_closed, facing, slant: 0 }, depth)
}

type Percent = Int where 0 <= it <= 100

test "any band with bare floor round it parts for a brush that lands in it" (
  band: Band,
  depth: Percent,
) {
  set_time_limit(120s)
  expect parts_for_tap(band, depth)
}

// The same, for a band whose back is packed against a pin or the edge.
fn gives_way_for_tap(band: Band, is_pinned: Bool, depth: Int) -> Bool {
  back = band.past(middle, if is_pinned { 1000.0 } else { band.to_edge() - 130.0 })
  front = band.past(back, -band.thickness())
  var floor = band.floor(front)
  if is_pinned {
    floor.add_pin(Pin { at: band.past(back, 1003.0).rounded(), reach: 1000 })
  }

  hand = band.past(front, band.thickness() * F64(depth) / 100.0)
  paint(edit floor, [whole(hand)]) == :lifted and tip(floor).distance(hand) < 250.0
}

test "a tight band at a pin gives way for a landing on its first line" {
  expect gives_way_for_tap(
    Band { count: 8, gap: 142, is_closed: false, facing: 209, slant: 0 },
    true,
    2,
  )
}

type Jammed = Int where 2 <= it <= 16
type Pitch = Int where 142 <= it <= 166

test "a band that's packed against a pin or the edge gives way on its open side for a landing" (
  count: Jammed,
  gap: Pitch,
  heading: Degrees,
  is_pinned: Bool,
  depth: Percent,
) {
  set_time_limit(120s)
  facing = if is_pinned { heading } else { heading / 90 * 90 }
  expect gives_way_for_tap(
    Band { count, gap, is_closed: false, facing, slant: 0 },
    is_pinned,
    depth,
  )
}

// Pushes until the brush is stuck, and then says whether it moves anything as a trembling hand
// goes on pushing the same way.
fn holds_once_stuck(count: Int, facing: Int) -> Bool {
  band = Band { count, gap: 166, is_closed: false, facing, slant: 0 }
  front = band.past(middle, -1500.0)
  var floor = band.floor(front)
  floor.add_pin(Pin { at: band.past(front, band.thickness() + 900.0).rounded(), reach: 800 })
  var stroke = Stroke(band.way(front, -250.0), Style {})
  lead(edit stroke, edit floor, band.way(front, 3000.0))
  stuck = copy floor
  for i in 0..30 {
    tremble = Vector.at_angle(F64(i)).times(30.0)
    lead(edit stroke, edit floor, band.way(front, 3000.0 + 20.0 * F64(i)).plus(tremble))
  }

  stroke.stage == :blocked and floor == stuck
}

test "four stripes at a pin hold while the hand goes on pushing" { expect holds_once_stuck(4, 0) }

type Several = Int where 1 <= it <= 16

test "once the brush is stuck, any band holds however long the hand goes on pushing" (
  count: Several,
  facing: Degrees,
) {
  set_time_limit(120s)
  expect holds_once_stuck(count, facing)
}
