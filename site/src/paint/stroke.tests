import ../rules/pin { Pin }
import ../rules/point { Point }
import ./painter {
  circle, encloses, has_crossing, lead, left_edge, lift, links_in_rings, paint, painted_stripes,
  right_edge,
}

test "a tap leaves a dot, and a stroke goes where the hand went" {
  var floor = Floor()
  expect paint(edit floor, [(500, 3000)]) == :lifted
  expect paint(edit floor, [(1000, 1000), (3000, 1000)]) == :lifted
  expect floor.lines[0].beads == [Point(500, 3000)]
  expect floor.lines[1].beads.all(bead => bead.y == 1000)
  expect left_edge(floor.lines[1]) == 1000 and right_edge(floor.lines[1]) == 3000
}

test "a tap at the edge or in a corner leaves a dot too" {
  var floor = Floor()
  expect paint(edit floor, [each((50, 3000), (12_790, 7190))]) == :lifted
  expect floor.lines[0].beads.size == 1
}

test "a line bends away before the brush reaches it" {
  var floor = painted_stripes([2000], top: 1000, bottom: 4000)
  _ = paint(edit floor, [(1000, 2500), (1760, 2500)])
  expect right_edge(floor.lines[0]) > 2020
}

test "a flick across four stripes gathers them into a close band" {
  var floor = painted_stripes([2000, 2400, 2800, 3200], top: 1000, bottom: 4000)
  expect paint(edit floor, [(1000, 2500), (4000, 2500)]) == :lifted
  expect right_edge(floor.lines[0]) > 4140 and not has_crossing(floor.lines)
  for i in 1..4 {
    expect 140 < right_edge(floor.lines[i]) - right_edge(floor.lines[i - 1]) < 180
  }
}

test "the brush stops at a pinned line, and pushing again moves nothing" {
  var floor = painted_stripes([2000, 2400], top: 1000, bottom: 4000)
  floor.add_pin(Pin { at: Point(2400, 2500), reach: 400 })
  var stroke = Stroke(Vector(1000.0, 2500.0), Style {})
  lead(edit stroke, edit floor, Vector(4000.0, 2500.0))
  expect stroke.stage == :blocked and 1800 < right_edge(floor.lines[2]) < 1900

  before = copy floor
  stroke.lead_to(Vector(5000.0, 2500.0))
  lift(edit stroke, edit floor)
  expect stroke.stage == :stopped and floor == before
}

test "a line that's pushed just outside a pin doesn't swing inside its ring" {
  var floor = painted_stripes([2000], top: 1000, bottom: 4000)
  floor.add_pin(Pin { at: Point(2000, 2050) })
  held = links_in_rings(floor)
  expect paint(edit floor, [(1000, 2700), (4000, 2700)]) == :lifted
  expect held.size >= 6 and links_in_rings(floor) == held
}

test "a stuck brush goes on, if the hand moved clear between its tries" {
  var floor = Floor(), stroke = Stroke(Vector(2000.0, 2370.0), Style {})
  floor.add_pin(Pin { at: Point(4000, 3000), reach: 670 })
  stroke.lead_to(Vector(6000.0, 2370.0))
  while stroke.manner == :flowing { stroke.advance(edit floor, 1) }
  lead(edit stroke, edit floor, Vector(6000.0, 600.0))
  expect stroke.stage == :painting and right_edge(floor.lines[0]) > 5500
}

test "the brush stops only once the lines are packed against the edge" {
  var floor = painted_stripes([2000, 2400, 2800], top: 1000, bottom: 4000)
  expect paint(edit floor, [(4000, 2500), (0, 2500)]) == :stopped
  expect left_edge(floor.lines[3]) < 130 + 3 * 166
}

test "lines that were packed against the edge stay there while the brush paints far away" {
  var floor = painted_stripes(List.filled_by(8, i => 2000 + 400 * i), top: 1000, bottom: 4000)
  expect paint(edit floor, [(5600, 2500), (0, 2500)]) == :stopped
  packed = copy floor.lines
  expect paint(edit floor, [(10_000, 6500), (12_000, 6500)]) == :lifted
  expect floor.lines[..9] == packed
}

test "a hand that leaves the floor leads the brush round its corner" {
  var floor = Floor()
  expect paint(edit floor, [(2000, 1000), (1500, -900), (-900, -900), (-900, 2000)]) == :lifted
}

test "a line closes if it comes back to its start, even at a corner, but not if it passes by" {
  var floor = Floor()
  expect paint(edit floor, circle(2000, 2000, each(300.0, 900.0))) == :closed
  expect paint(edit floor, [(5000, 1000), (7000, 1000), (6000, 2700), (5000, 1000)]) == :closed
  expect paint(edit floor, [
    (9000, 1000), (10_000, 1000), (10_000, 2000), (8700, 2000), (8700, 500),
  ]) == :lifted
}

test "a loop that starts near the edge closes, and so does a border round the floor" {
  set_time_limit(120s)
  border: List<(Int, Int)> = [(100, 100), (12_700, 100), (12_700, 7100), (100, 7100), (100, 100)]
  var floor = Floor()
  expect paint(edit floor, each(circle(6400, 1100, 1000.0, from: 270), border)) == :closed
}

test "a loop slides away from the brush, and takes its dot along" {
  var floor = Floor()
  _ = paint(edit floor, circle(2000, 2000, 400.0))
  _ = paint(edit floor, [(2000, 2000)])
  expect paint(edit floor, [(1000, 2000), (3500, 2000)]) == :lifted
  expect left_edge(floor.lines[0]) > 3000
  expect encloses(floor.lines[0], floor.lines[1]) and not encloses(floor.lines[0], floor.lines[2])
}

test "a small loop with a dash in it gets out of the way" {
  var floor = Floor()
  expect paint(edit floor, circle(6400, 3600, 350.0, moves: each(24, 32, 38, 60))) == :closed
  expect paint(edit floor, [(6350, 3850), (6450, 3700)]) == :lifted
  moves = each(1, 50)
  expect paint(edit floor, List.filled_by(moves + 1, i => (7800 - 3000 * i / moves, 3600)))
    == :lifted
  expect left_edge(floor.lines[2]) <= 4820 and encloses(floor.lines[0], floor.lines[1])
}

test "a line steps aside for a brush that lands on it, unless it's pinned" {
  var floor = painted_stripes([2000], top: 1000, bottom: 4000)
  floor.add_pin(Pin { at: Point(2000, 3500) })
  before = copy floor
  expect paint(edit floor, [(2000, 3500)]) == :refused and floor == before
  expect paint(edit floor, [(2000, 1500)]) == :lifted and floor.lines[0] != before.lines[0]
}

test "lines that were packed against the edge make room for a tap on their open side" {
  var floor = painted_stripes([2000, 2400, 2800], top: 1000, bottom: 4000)
  expect paint(edit floor, [(4000, 2500), (0, 2500)]) == :stopped
  floor.remove_line(3)
  expect paint(edit floor, [(each(200, 350), 2500)]) == :lifted
}

test "wild scribbles cross nothing, and let nothing into or out of a loop" (
  strokes: [[(u8, u8); 4]; 3],
) {
  set_time_limit(120s)
  var floor = Floor()
  _ = paint(edit floor, circle(900, 900, 350.0))
  _ = paint(edit floor, [(900, 900)])
  for places in strokes {
    sides = floor.lines[1..].map(line => encloses(floor.lines[0], line))
    _ = paint(edit floor, places.map(((x, y)) => (Int(x) * 6, Int(y) * 6)))
    expect floor.lines[1..=sides.size].map(line => encloses(floor.lines[0], line)) == sides
  }

  expect not has_crossing(floor.lines)
}

test "wild scribbles leave a pinned patch as it was" (strokes: [[(u8, u8); 4]; 3]) {
  set_time_limit(120s)
  var floor = Floor()
  _ = paint(edit floor, [(900, 300), (900, 1500)])
  floor.add_pin(Pin { at: Point(900, 900), reach: 300 })
  before = beads_in_patch(floor)
  for places in strokes {
    _ = paint(edit floor, places.map(((x, y)) => (Int(x) * 6, Int(y) * 6)))
  }

  expect before.size >= 7 and beads_in_patch(floor) == before and not has_crossing(floor.lines)
}

fn beads_in_patch(floor: Floor) -> List<Point> {
  floor.lines.flat_map(
    line => line.beads.filter(bead => Vector.of(bead).distance(Vector(900.0, 900.0)) <= 300.0)
  )
}
