import ../rules/line { Line }
import ../rules/pin { Pin }
import ../rules/point { Point }
import ../rules/samples { floor_of, level }
import ./vector { Vector }

// Three level lines, the last of them far off, and a dot just above the first.
fn dot_above_lines(pins: [Pin]) -> Floor {
  lines = [level(500, 1000), level(500, 1166), level(500, 3000), level(900, 834, beads: 1)]
  floor_of(lines, pins)
}

const downward = Push { growth: :extend(Vector(900.0, 874.0)) }

fn lowest(line: Line) -> Int { line.beads.map(bead => Int(bead.y)).max() else 0 }

test "a push moves a line and its neighbor, and leaves a distant one alone" {
  var floor = dot_above_lines([])
  expect make_room(edit floor, downward).is_taken
  expect lowest(floor.lines[0]) > 1025 and lowest(floor.lines[1]) > 1185
  expect floor.lines[2] == level(500, 3000)
}

test "a push against a pinned line changes nothing" {
  before = dot_above_lines([Pin { at: Point(900, 1200) }])
  var floor = copy before
  expect not make_room(edit floor, downward).is_taken
  expect floor == before
}
