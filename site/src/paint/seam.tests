// A ring is as round where it closed as anywhere else.
import ../rules/floor { Floor }
import ../rules/line { Line, Style }
import ./painter { circle, direction, half_turn, laid, lead, lift, paint, turns }
import ./starter { Starter }
import ./stroke { Stroke }
import ./vector { Vector }

// How many degrees more sharply a loop turns, within five beads of its seam, than it usually does.
fn pointedness(ring: Line) -> F64 {
  unrolled = Line { beads: ring.beads[ring.beads.size - 6..] + ring.beads[..6] }
  sharpest = turns(unrolled).map(turn => turn.abs()).max() else panic("ten beads turn")
  all = turns(ring).map(turn => turn.abs()).sorted()
  (sharpest - all[all.size / 2]) * 180.0 / half_turn
}

test "a small circle and a large one close without a point" {
  var floor = Floor()
  expect paint(edit floor, circle(2000, 3600, 500.0)) == :closed
  expect paint(edit floor, circle(4500, 3600, 1000.0)) == :closed
  for ring in floor.lines { expect pointedness(ring) <= 5.0 }
}

test "the patterns' rings have no points" {
  set_time_limit(120s)
  rings = laid(each(Starter.currents, Starter.garden)).lines.filter(line => line.is_closed)
  expect rings.size >= 6
  for ring in rings { expect pointedness(ring) <= 5.0 }
}

type Radius = Int where 300 <= it <= 2500
type Degrees = Int where 0 <= it < 360

// How far outside its start the hand comes round.
type Miss = Int where -100 <= it <= 100

test "any ring that's drawn round is round at its seam, however fast, and if the hand just misses" (
  radius: Radius,
  start: Degrees,
  miss: Miss,
  is_clockwise: Bool,
  is_fast: Bool,
) {
  set_time_limit(120s)
  trail = List.filled_by(126, i => {
    way = direction(start + if is_clockwise { 3 * i } else { -3 * i })
    Vector(6400.0, 3600.0).plus(way.times(F64(radius) + F64(miss * i) / 120.0))
  })

  var floor = Floor(), stroke = Stroke(trail[0], Style {})
  for place in trail[1..] {
    if is_fast { stroke.lead_to(place) } else { lead(edit stroke, edit floor, place) }
  }

  lift(edit stroke, edit floor)
  expect stroke.stage == :closed and pointedness(floor.lines[0]) <= 5.0
}
