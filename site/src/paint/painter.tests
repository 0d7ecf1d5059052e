// A painter's hand and eyes, for the tests of the brush.
import ../rules/floor { Floor }
import ../rules/line { Line, Style }
import ../rules/pin { Pin, ring_radius }
import ../rules/point { Point }
import ../rules/samples { half_turn }
import ./pattern { Pattern }
import ./stroke { Stage, Stroke }
import ./vector { Vector }

// Paints as if the hand had been to all these places in an instant.
pub fn paint(edit floor: Floor, places: [(Int, Int)]) -> Stage {
  trail = places.map(((x, y)) => Vector(F64(x), F64(y)))
  var stroke = Stroke { style: Style {}, trail, is_released: true }
  stroke.advance(edit floor, Int.max_value())
  stroke.stage
}

// The floor once a pattern has been laid.
pub fn laid(pattern: Pattern) -> Floor {
  var script = pattern.script(:wide)
  for edit stroke in script.strokes {
    while stroke.is_busy() { stroke.advance(edit script.floor, Int.max_value()) }
  }

  script.floor
}

// A floor with an upright stripe painted at each of these places across it, in that order.
pub fn painted_stripes(places: [Int], top: Int = 600, bottom: Int = 6600) -> Floor {
  var floor = Floor()
  for x in places { _ = paint(edit floor, [(x, top), (x, bottom)]) }

  floor
}

// Pushes from one place toward another, and keeps the button down once the brush has stopped.
pub fn bump(edit floor: Floor, from: Vector, to: Vector) -> Stroke {
  var stroke = Stroke(from, Style {})
  lead(edit stroke, edit floor, to)
  expect stroke.stage == :blocked
  stroke
}

// Moves the hand, and waits for the brush.
pub fn lead(edit stroke: Stroke, edit floor: Floor, to: Vector) {
  stroke.lead_to(to)
  stroke.advance(edit floor, Int.max_value())
}

pub fn lift(edit stroke: Stroke, edit floor: Floor) {
  stroke.release()
  stroke.advance(edit floor, Int.max_value())
}

// Leads the brush from the trail's first place through the rest, in this many moves for each leg,
// and lifts. Unless the hand waits for the brush, it's all over before the brush's next step.
fn finish(edit stroke: Stroke, edit floor: Floor, trail: [Vector], moves: Int, waits: Bool) {
  for i in 1..trail.size {
    for move in 1..=moves {
      to = trail[i - 1].mix(trail[i], F64(move) / F64(moves))
      if waits { lead(edit stroke, edit floor, to) } else { stroke.lead_to(to) }
    }
  }

  lift(edit stroke, edit floor)
}

// Paints a whole stroke in that way.
pub fn drag(edit floor: Floor, trail: [Vector], moves: Int = 1, waits: Bool = false) -> Stage {
  var stroke = Stroke(trail[0], Style {})
  finish(edit stroke, edit floor, trail, moves, waits)
  stroke.stage
}

// How a hand gets somewhere.
pub table Pace | moves: Int | waits: Bool {
  jump         | 1          | true
  glide        | 60         | true
  flick        | 60         | false
}

// Leads the brush along a straight leg and lifts, and says whether it ended at the hand.
pub fn follows(
  edit stroke: Stroke,
  edit floor: Floor,
  from: Vector,
  to: Vector,
  pace: Pace,
  within: F64 = 100.0,
) -> Bool {
  count = floor.lines.size
  finish(edit stroke, edit floor, [from, to], pace.moves, pace.waits)
  stroke.stage == :lifted and floor.lines.size == count and tip(floor).distance(to) <= within
}

pub fn beads_under(pin: Pin, floor: Floor) -> List<Point> {
  floor.lines.flat_map(line => line.beads.filter(bead => pin.holds(bead)))
}

// The end of the newest line.
pub fn tip(floor: Floor) -> Vector {
  line = floor.lines[floor.lines.size - 1]
  Vector.of(line.beads[line.beads.size - 1])
}

// Paints a straight stroke, and says whether it ended at the hand without being stopped.
pub fn reaches(edit floor: Floor, from: (Int, Int), to: (Int, Int)) -> Bool {
  paint(edit floor, [from, to]) == :lifted
    and tip(floor).distance(Vector(F64(to.0), F64(to.1))) <= 100.0
}

pub fn whole(place: Vector) -> (Int, Int) { (Int(place.rounded().x), Int(place.rounded().y)) }

// Clockwise, from the place that's `from` degrees round.
pub fn circle(x: Int, y: Int, radius: F64, moves: Size = 32, from: Int = 0) -> List<(Int, Int)> {
  List.filled_by(moves + 1, i => {
    angle = F64(from) * half_turn / 180.0 + 6.2832 * F64(i) / F64(moves)
    whole(Vector(F64(x), F64(y)).plus(Vector.at_angle(angle).times(radius)))
  })
}

pub fn right_edge(line: Line) -> Int { line.beads.map(bead => Int(bead.x)).max() else 0 }
pub fn left_edge(line: Line) -> Int { line.beads.map(bead => Int(bead.x)).min() else 0 }

// These judge a picture by school geometry, and take only a ring's size from the rules.
pub fn links(line: Line) -> List<(Vector, Vector)> {
  count = line.beads.size
  List.filled_by(if line.is_closed { count } else { count - 1 }, i => {
    (Vector.of(line.beads[i]), Vector.of(line.beads[(i + 1) % count]))
  })
}

pub fn length(line: Line) -> F64 { links(line).sum(((a, b)) => a.distance(b)) }

// The angle that a line turns through at each bead.
pub fn turns(line: Line) -> List<F64> {
  ways = links(line).map(((a, b)) => b.minus(a))
  List.filled_by(ways.size - 1, i => ways[i].cross(ways[i + 1]).atan2(ways[i].dot(ways[i + 1])))
}

pub fn sharpest_turn(lines: [Line]) -> F64 {
  lines.flat_map(line => turns(line)).map(turn => turn.abs()).max() else 0.0
}

// How much the turn usually changes from one bead to the next. On an even curve, it doesn't.
pub fn wrinkling(lines: [Line]) -> F64 {
  changes = lines.flat_map(line => {
    angles = turns(line)
    List.filled_by(angles.size - 1, i => angles[i + 1] - angles[i])
  })

  (changes.sum(change => change * change) / F64(changes.size)).sqrt()
}

fn distance_to_link(place: Vector, a: Vector, b: Vector) -> F64 {
  along = place.minus(a).dot(b.minus(a)) / max(b.minus(a).dot(b.minus(a)), 1.0)
  a.mix(b, along.clamp(0.0, 1.0)).distance(place)
}

// Whether a place is clear of the widest paint on every line.
pub fn is_bare(floor: Floor, place: Vector) -> Bool {
  floor.lines.all(line => links(line).all(((a, b)) => distance_to_link(place, a, b) > 50.0))
}

// The links whose paint shows inside the ring of any pin, in order.
pub fn links_in_rings(floor: Floor) -> List<(Vector, Vector)> {
  floor.lines.flat_map(line => {
    links(line).filter(((a, b)) => floor.pins.any(pin => {
      distance_to_link(Vector.of(pin.at), a, b)
        <= F64(ring_radius(pin) + line.style.weight.width / 2)
    }))
  })
}

fn straddles(a: Vector, b: Vector, c: Vector, d: Vector) -> Bool {
  b.minus(a).cross(c.minus(a)) * b.minus(a).cross(d.minus(a)) < 0.0
}

pub fn has_crossing(lines: [Line]) -> Bool {
  all = lines.flat_map(line => links(line))
  all.any(((a, b)) => all.any(((c, d)) => straddles(a, b, c, d) and straddles(c, d, a, b)))
}

pub fn surrounds(outline: Line, point: Point) -> Bool {
  p = Vector.of(point)
  hits = links(outline)
    .count(((a, b)) => (a.y > p.y) != (b.y > p.y) and a.mix(b, (p.y - a.y) / (b.y - a.y)).x > p.x)
  hits % 2 == 1
}

pub fn encloses(outline: Line, line: Line) -> Bool {
  line.beads.all(bead => surrounds(outline, bead))
}

expect has_crossing([
  Line { beads: [Point(0, 0), Point(9, 9)] },
  Line { beads: [Point(0, 9), Point(9, 0)] },
])
