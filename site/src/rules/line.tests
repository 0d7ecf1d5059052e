import ../paint/vector { Vector }
import ./samples { level, ring }

test "dots, strokes and loops are smooth" {
  expect check_smooth(each(level(0, 0, beads: 1), level(0, 0), ring(Vector(500.0, 500.0), 300.0)))
}

test "a link may be 120 long, and no longer" {
  expect check_smooth(Line { beads: [Point(0, 0), Point(120, 0)] })
  expect not check_smooth(Line { beads: [Point(0, 0), Point(120, 1)] })
}

test "a line can't be empty, double back, or close across a wide opening" {
  expect not check_smooth(Line { beads: [] })
  expect not check_smooth(Line { beads: [Point(0, 0), Point(100, 0), Point(50, 10)] })
  var opened = ring(Vector(500.0, 500.0), 300.0)
  _ = opened.beads.pop()
  expect not check_smooth(opened)
}

test "a line spares the beads that fit in a length, and always keeps its first" {
  expect [0, 99, 100, 299, 300, 5000].map(length => level(0, 0).beads_to_spare(length))
    == [0, 0, 1, 2, 3, 9]
  expect Line { beads: [Point(0, 0), Point(100, 1)] }.beads_to_spare(100) == 0
}
