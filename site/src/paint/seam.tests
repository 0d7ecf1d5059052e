// A ring is as round where it closed as anywhere else.
import ../rules/floor { Floor }
import ../rules/line { Line }
import ./painter { circle, half_turn, laid, paint, turns }
import ./starter { Starter }

// How many degrees more sharply a loop turns, within five beads of its seam, than it usually does.
fn pointedness(ring: Line) -> F64 {
  unrolled = Line { beads: ring.beads[ring.beads.size - 6..] + ring.beads[..6] }
  sharpest = turns(unrolled).map(turn => turn.abs()).max() else panic("ten beads turn")
  all = turns(ring).map(turn => turn.abs()).sorted()
  (sharpest - all[all.size / 2]) * 180.0 / half_turn
}

test "a small circle and a large one close without a point" {
  var floor = Floor()
  expect paint(edit floor, circle(2000, 3600, 500.0)) == :closed
  expect paint(edit floor, circle(4500, 3600, 1000.0)) == :closed
  for ring in floor.lines { expect pointedness(ring) <= 5.0 }
}

test "the patterns' rings have no points" {
  set_time_limit(120s)
  rings = laid(each(Starter.currents, Starter.garden)).lines.filter(line => line.is_closed)
  expect rings.size >= 6
  for ring in rings { expect pointedness(ring) <= 5.0 }
}
