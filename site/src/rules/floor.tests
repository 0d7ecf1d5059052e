import ../paint/vector { Vector }
import ./motion { Tie }
import ./samples { floor_of, level, ring }

fn lowered(line: Line, distance: Int) -> Motion {
  Motion {
    line: Line { ..line, beads: line.beads.map(bead => Point(bead.x, bead.y + distance)) },
    ties: List.filled_by(line.beads.size, i => Tie { from: i, to: i }),
  }
}

test "a floor can't be made of lines that cross, or that leave it" {
  expect Floor.of(:wide, [level(0, 500), ring(Vector(500.0, 500.0), 300.0)], []) is none
  expect Floor.of(:wide, [level(0, 7201)], []) is none
  expect Floor.of(:tall, [level(0, 7201)], []) is not none
}

test "a dot needs room, and can't go under a pin" {
  var floor = floor_of([level(0, 0)], [Pin { at: Point(2000, 2000) }])
  expect not floor.add_dot(Point(100, 140), Style {})
  expect not floor.add_dot(Point(2000, 2260), Style {})
  expect floor.add_dot(Point(100, 141), Style {})
  expect floor.lines.size == 2
}

test "a line may come up to the gap, and further if its neighbor gives way" {
  (upper, lower) = (level(0, 0), level(0, 200))
  var floor = floor_of([upper, lower])
  expect not floor.step([lowered(upper, 60), lowered(lower, 0)])
  expect floor.step([lowered(upper, 60), lowered(lower, 1)])
  expect floor.lines == [level(0, 60), level(0, 201)]
}

test "a dot can't jump out of a loop, though there's room where it would land" {
  (pen, dot) = (ring(Vector(500.0, 500.0), 300.0), level(500, 500, beads: 1))
  var floor = floor_of([pen, dot])
  expect not floor.step([lowered(pen, 0), lowered(dot, 600)])
  expect not floor.step([lowered(pen, 0), lowered(dot, 80)])
  expect floor.step([lowered(pen, 0), lowered(dot, 79)])
}

test "a line can't move under a pin, out from it or into it" {
  line = level(0, each(500, 750, 230))
  var pinned = floor_of([line], [Pin { at: Point(500, 500) }]), free = floor_of([line])
  expect not pinned.step([lowered(line, 20)])
  expect free.step([lowered(line, 20)])
}

test "a link across a pin's rim can't swing, stretch or be taken back, but the next one can" {
  line = level(1000, 500, beads: 4)
  var floor = floor_of([line], [Pin { at: Point(800, 500) }]), motion = lowered(line, 0)
  motion.line.beads[1] = each(Point(1100, 510), Point(1110, 500))
  expect not floor.step([motion], is_painting: true)
  motion.line.beads[1] = line.beads[1]
  motion.line.beads[2] = Point(1200, 510)
  expect floor.step([motion], is_painting: true)
  expect floor.shorten() and floor.shorten() and not floor.shorten()
}

// A level link, and then one that's this much further across and down.
fn elbow(across: Int, down: Int) -> Line {
  Line { beads: [Point(0, 0), Point(100, 0), Point(100 + across, down)] }
}

test "a step can't leave a tight bend, except one that was there already and hasn't moved" {
  var floor = floor_of([elbow(60, 0)])
  expect not floor.step([lowered(elbow(18, 18), 0)], is_painting: true)
  expect floor.step([lowered(elbow(19, 19), 0)], is_painting: true)

  floor = floor_of([elbow(3, 3)])
  expect floor.step([lowered(elbow(3, 3), 0)])
  expect not floor.step([lowered(elbow(3, 3), 1)])
  expect not floor.step([lowered(elbow(4, 3), 0)], is_painting: true)
  expect floor.step([lowered(elbow(40, 3), 0)], is_painting: true)
}

// Moves the last bead of a two-bead line along, and notes this as its painted length.
fn stretched(line: Line, to: Int, painted: Size?) -> Motion {
  var motion = lowered(line, 0)
  motion.line.beads[1] = Point(to, 0)
  motion.line.pushed_from = painted
  motion
}

test "a line can be pushed down to half its painted length, in any number of steps, and no further" {
  line = level(0, 0, beads: 2)
  var floor = floor_of([line])
  expect not floor.step([stretched(line, 49, 100)])
  for to in [120, 70, 50] { expect floor.step([stretched(line, to, 100)]) }
  expect not floor.step([stretched(line, 49, 100)])
}

test "a step can't forget or alter a painted length, except for a line that's still wet" {
  line = level(0, 0, beads: 2)
  var floor = floor_of([line])
  expect not floor.step([stretched(line, 90, each(none, 90))])
  expect floor.step([stretched(line, 40, none)], is_painting: true)
  expect floor.step([stretched(line, 30, 40)])
  expect not floor.step([stretched(line, 25, each(none, 30))], is_painting: each(true, false))
}

test "a loop's length is all the way round" {
  square = [(0, 50), (50, 0), (150, 0), (200, 50), (200, 150), (150, 200), (50, 200), (0, 150)]
  line = Line { beads: square.map(((x, y)) => Point(x, y)), is_closed: true }
  expect line.measure_painted() == 4 * 100 + 4 * 71
  expect Floor.of(:wide, [Line { ..line, pushed_from: 1360 }], []) is not none
  expect Floor.of(:wide, [Line { ..line, pushed_from: 1361 }], []) is none
}

test "a step has to account for every line and every bead" {
  line = level(0, 0)
  var floor = floor_of([line]), motion = lowered(line, 10)
  _ = motion.ties.remove(each(0, 5, 9))
  expect not floor.step([motion])
  expect not floor.step([])
}

test "the newest line can lose its last bead, unless it's a dot, a loop, pinned there or pushed" {
  pushed = Line { ..level(0, 3000), pushed_from: 900 }
  kept = each(level(0, 500, beads: 1), ring(Vector(2000.0, 2000.0), 300.0), level(0, 1000), pushed)
  var floor = floor_of([level(0, 0), kept], [Pin { at: Point(1100, 1000) }])
  expect not floor.shorten() and floor.lines == [level(0, 0), kept]
  floor = floor_of([kept, level(0, 0)], floor.pins)
  expect floor.shorten() and floor.lines == [kept, level(0, 0, beads: 9)]
}

// The middle bead fans out into four, and neither end moves.
test "a line can't close under a pin, where that would lay a new link" {
  (start, end) = (Point(945, 990), Point(1055, 990))
  hook = Line { beads: [start, Point(1000, 1040), end] }
  fan = [Point(922, 1050), Point(965, 1110), Point(1035, 1110), Point(1078, 1050)]
  closing = Motion {
    line: Line { beads: [start, fan[0], fan[1], fan[2], fan[3], end], is_closed: true },
    ties: List.filled_by(6, to => Tie { from: [0, 1, 1, 1, 1, 2][to], to }),
  }

  var pinned = floor_of([hook], [Pin { at: Point(1000, 700), reach: 300 }])
  var free = floor_of([hook])
  expect free.step([closing], is_painting: true)
  expect not pinned.step([closing], is_painting: true)
}

test "a floor is read as the page saved it before the shelf" {
  text = `{"shape":"tall","lines":[{"beads":[{"x":0,"y":12800},{"x":100,"y":12800}],`
    + `"is_closed":false,"style":{"paint":4,"weight":"fine"}}],`
    + `"pins":[{"at":{"x":50,"y":60},"reach":300}]}`
  expect read_floor(text) == UncheckedFloor {
    shape: :tall,
    lines: [Line { ..level(0, 12_800, beads: 2), style: Style { paint: 4, weight: :fine } }],
    pins: [Pin { at: Point(50, 60), reach: 300 }],
  }
}
