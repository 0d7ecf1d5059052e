// The curves of any lines that the floor allows, measured from their paths' text.
import ../paint/vector { Vector }
import ../rules/floor { Floor }
import ../rules/samples { Degrees, direction, floor_of, ring }
import ./line_art { svg_of }
import ./tracing { corners, places_on, straying, turning }

type Link = Int where 3 <= it <= 119
type Turn = Int where -88 <= it <= 88

// Numbers are shortest near the floor's corner, where a path grows most.
type Start = Int where 0 <= it <= 1200

data Walk { x: Start, y: Start, facing: Degrees, steps: [(Link, Turn); 12] }

fn is_legal(line: Line) -> Bool { Floor.of(:wide, [line], []) is not none }

// It leaves out any step that would break a rule.
fn Walk.line(self) -> Line {
  var line = Line { beads: [Point(@x, @y)] }, facing: Int = @facing
  for (link, turn) in @steps {
    end = Vector.of(line.beads[line.beads.size - 1])
    next = end.plus(direction(facing + turn).times(F64(link))).rounded()
    longer = Line { beads: line.beads + [next] }
    if next == end.rounded() or not is_legal(longer) { continue }
    line = longer
    facing += turn
  }

  line
}

fn check_curve(line: Line) {
  (path, was) = (path_of(line), links_path_of(line))
  expect line.beads.size == 1 or corners(path).all(turn => turn == 0.0)
  expect straying(path, was) <= 25.0
  expect path.size <= 3 * was.size
}

test "any open line has no corner, and keeps its course and its ends" (walk: Walk) {
  line = walk.line()
  check_curve(line)
  places = places_on(path_of(line))
  expect places.first() == line.beads.first().map(Vector.of)
  expect places.last() == line.beads.last().map(Vector.of)
}

type Radius = Int where 80 <= it <= 900

test "any ring has no corner, keeps its course, and turns evenly" (radius: Radius) {
  line = ring(Vector(F64(radius), F64(radius)), F64(radius))
  expect is_legal(line)
  check_curve(line)

  // A true circle would turn by this much at each step. Beads are rounded to whole units.
  even = 573.0 / F64(radius)
  expect turning(path_of(line)).all(turn => (turn - even).abs() <= 0.35 * even + 0.15)
}

test "a file is at most three times as large, even where its numbers are shortest" {
  edge = List.filled_by(16, i => Point(i % 2, 61 * i))
  floor = floor_of([Line { beads: edge }])
  check_curve(floor.lines[0])
  expect svg_of(floor, :pen).size <= 3 * svg_of(floor, :pen, outline: :links).size
}
