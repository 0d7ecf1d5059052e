import ./motion { Tie }
import ./samples { level, ring }

fn floor_with(lines: [Line], pins: [Pin] = []) -> Floor {
  Floor.of(:wide, lines, pins) else panic("the test's lines are legal")
}

fn lowered(line: Line, distance: Int) -> Motion {
  Motion {
    line: Line { ..line, beads: line.beads.map(bead => Point(bead.x, bead.y + distance)) },
    ties: List.filled_by(line.beads.size, i => Tie { from: i, to: i }),
  }
}

test "a floor can't be made of lines that cross, or that leave it" {
  expect Floor.of(:wide, [level(0, 500), ring(500, 500, 300)], []) is none
  expect Floor.of(:wide, [level(0, 7201)], []) is none
  expect Floor.of(:tall, [level(0, 7201)], []) is not none
}

test "a dot needs room, and can't go under a pin" {
  var floor = floor_with([level(0, 0)], [Pin { at: Point(2000, 2000) }])
  expect not floor.add_dot(Point(100, 140), Style {})
  expect not floor.add_dot(Point(2000, 2260), Style {})
  expect floor.add_dot(Point(100, 141), Style {})
  expect floor.lines.size == 2
}

test "a line may come up to the gap, and further if its neighbor gives way" {
  (upper, lower) = (level(0, 0), level(0, 200))
  var floor = floor_with([upper, lower])
  expect not floor.step([lowered(upper, 60), lowered(lower, 0)])
  expect floor.step([lowered(upper, 60), lowered(lower, 1)])
  expect floor.lines == [level(0, 60), level(0, 201)]
}

test "a dot can't jump out of a loop, though there's room where it would land" {
  (pen, dot) = (ring(500, 500, 300), level(500, 500, beads: 1))
  var floor = floor_with([pen, dot])
  expect not floor.step([lowered(pen, 0), lowered(dot, 600)])
  expect not floor.step([lowered(pen, 0), lowered(dot, 80)])
  expect floor.step([lowered(pen, 0), lowered(dot, 79)])
}

test "a line can't move under a pin, out from it or into it" {
  line = level(0, each(500, 750, 230))
  var pinned = floor_with([line], [Pin { at: Point(500, 500) }]), free = floor_with([line])
  expect not pinned.step([lowered(line, 20)])
  expect free.step([lowered(line, 20)])
}

test "a link across a pin's rim can't swing, stretch or be taken back, but the next one can" {
  line = level(1000, 500, beads: 4)
  var floor = floor_with([line], [Pin { at: Point(800, 500) }]), motion = lowered(line, 0)
  motion.line.beads[1] = each(Point(1100, 510), Point(1110, 500))
  expect not floor.step([motion])
  motion.line.beads[1] = line.beads[1]
  motion.line.beads[2] = Point(1200, 510)
  expect floor.step([motion])
  expect floor.shorten(0) and floor.shorten(0) and not floor.shorten(0)
}

test "a step has to account for every line and every bead" {
  line = level(0, 0)
  var floor = floor_with([line]), motion = lowered(line, 10)
  _ = motion.ties.remove(each(0, 5, 9))
  expect not floor.step([motion])
  expect not floor.step([])
}

test "a line can lose its last bead, unless it's a dot or a loop, or the bead is pinned" {
  lines = [level(0, 0), level(0, 500, beads: 1), ring(2000, 2000, 300), level(0, 1000)]
  var floor = floor_with(lines, [Pin { at: Point(1100, 1000) }])
  expect not floor.shorten(each(1, 2, 3)) and floor.lines == lines
  expect floor.shorten(0) and floor.lines == [level(0, 0, beads: 9)] + lines[1..]
}

// The middle bead fans out into four, and neither end moves.
test "a line can't close under a pin, where that would lay a new link" {
  (start, end) = (Point(945, 990), Point(1055, 990))
  hook = Line { beads: [start, Point(1000, 1040), end] }
  fan = [Point(922, 1050), Point(965, 1110), Point(1035, 1110), Point(1078, 1050)]
  closing = Motion {
    line: Line { beads: [start, fan[0], fan[1], fan[2], fan[3], end], is_closed: true },
    ties: List.filled_by(6, to => Tie { from: [0, 1, 1, 1, 1, 2][to], to }),
  }

  var pinned = floor_with([hook], [Pin { at: Point(1000, 700), reach: 300 }])
  var free = floor_with([hook])
  expect free.step([closing])
  expect not pinned.step([closing])
}

test "a picture is read as the page has always saved it" {
  text = `{"shape":"tall","lines":[{"beads":[{"x":0,"y":12800},{"x":100,"y":12800}],`
    + `"is_closed":false,"style":{"paint":4,"weight":"fine"}}],`
    + `"pins":[{"at":{"x":50,"y":60},"reach":300}]}`
  expect read_picture(text) == Picture {
    shape: :tall,
    lines: [Line { ..level(0, 12_800, beads: 2), style: Style { paint: 4, weight: :fine } }],
    pins: [Pin { at: Point(50, 60), reach: 300 }],
  }
}
