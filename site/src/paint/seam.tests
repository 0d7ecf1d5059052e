// A ring is as round where it closed as anywhere else.
import ../rules/floor { Floor }
import ../rules/line { Line }
import ../rules/samples { Degrees, direction, half_turn, ring }
import ./painter { circle, drag, laid, paint, sharpest_turn, turns, whole }
import ./pattern { Pattern }

// How many degrees more sharply a loop turns, within five beads of its seam, than it usually does.
fn pointedness(ring: Line) -> F64 {
  unrolled = Line { beads: ring.beads[ring.beads.size - 6..] + ring.beads[..6] }
  sharpest = turns(unrolled).map(turn => turn.abs()).max() else panic("ten beads turn")
  all = turns(ring).map(turn => turn.abs()).sorted()
  (sharpest - all[all.size / 2]) * 180.0 / half_turn
}

test "a small circle and a large one close without a point" {
  var floor = Floor()
  expect paint(edit floor, circle(2000, 3600, 500.0)) == :closed
  expect paint(edit floor, circle(4500, 3600, 1000.0)) == :closed
  for ring in floor.lines { expect pointedness(ring) <= 5.0 }
}

test "the patterns' rings have no points" {
  set_time_limit(120s)
  rings = laid(each(Pattern.currents, Pattern.garden)).lines.filter(line => line.is_closed)
  expect rings.size >= 6
  for ring in rings { expect pointedness(ring) <= 5.0 }
}

test "a square keeps its shape, whether it closes at a corner or along a side" {
  (side, along) = each((600, 0), (2000, 0), (2000, 700), (2000, 1000))
  start = (1000 + along, 1000)
  far = 1000 + side
  var floor = Floor()
  expect paint(edit floor, [start, (far, 1000), (far, far), (1000, far), (1000, 1000), start])
    == :closed

  // The brush cuts a corner in about three beads.
  square = floor.lines[0]
  expect turns(square).count(turn => turn.abs() > 0.15) <= 4 * 3
  expect square.beads.all(bead => bead.x > 980 and bead.y > 980)
}

test "an oval that closes at one end is as round there as at the other" {
  (long, short) = each((1000.0, 500.0), (600.0, 350.0), (1200.0, 400.0))
  var floor = Floor()
  expect paint(edit floor, List.filled_by(125, i => {
    whole(Vector(6400.0 + long * direction(3 * i).x, 3600.0 + short * direction(3 * i).y))
  })) == :closed

  beads = floor.lines[0].beads
  (seam, far_end) =
    (Line { beads: beads[beads.size - 6..] + beads[..6] }, Line { beads: beads[6..beads.size - 6] })
  expect sharpest_turn([seam]) <= sharpest_turn([far_end])
}

type Radius = Int where 300 <= it <= 2500

// How far outside its start the hand comes round.
type Miss = Int where -100 <= it <= 100

test "any ring that's drawn round is round at its seam, however fast, and if the hand just misses" (
  radius: Radius,
  start: Degrees,
  miss: Miss,
  is_clockwise: Bool,
  is_fast: Bool,
) {
  set_time_limit(120s)
  trail = List.filled_by(126, i => {
    way = direction(start + if is_clockwise { 3 * i } else { -3 * i })
    Vector(6400.0, 3600.0).plus(way.times(F64(radius) + F64(miss * i) / 120.0))
  })

  var floor = Floor()
  expect drag(edit floor, trail, waits: not is_fast) == :closed
  expect pointedness(floor.lines[0]) <= 5.0
}
