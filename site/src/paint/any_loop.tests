// A loop closes wherever it starts, and gives way on a bare floor whatever is in it.
import ../rules/floor { Floor, Shape }
import ../rules/samples { Degrees, direction, ring }
import ./painter { circle, drag, encloses, paint, reaches, whole }
import ./vector { Vector }

const middle = Vector(6400.0, 3600.0)

type Radius = Int where 250 <= it <= 600
type Percent = Int where 0 <= it <= 100
type Length = Int where 0 <= it <= 400

// A dash or a dot, which starts this far out toward the loop.
data Mark { bearing: Degrees, depth: Percent, heading: Degrees, length: Length }

fn Mark.places(self, radius: Int) -> List<(Int, Int)> {
  start = middle.plus(direction(@bearing).times(F64((radius - 150) * @depth / 100)))
  [whole(start), whole(start.plus(direction(@heading).times(F64(@length))))]
}

fn middle_of_first(floor: Floor) -> Vector {
  beads = floor.lines[0].beads
  Vector(beads.sum(bead => F64(bead.x)), beads.sum(bead => F64(bead.y)))
    .times(1.0 / F64(beads.size))
}

test "any loop stretches for the marks that are made in it, and gives way with them from any side" (
  radius: Radius,
  marks: [Mark; 5],
  facing: Degrees,
) {
  set_time_limit(120s)
  var floor = Floor()
  expect paint(edit floor, circle(6400, 3600, F64(radius))) == :closed
  for mark in marks { expect paint(edit floor, mark.places(radius)) == :lifted }
  sides = floor.lines[1..].map(line => encloses(floor.lines[0], line))

  // These go back and forth, so the loop stays clear of the edge.
  for turn in [0, 180, 90, 270] {
    (at, way) = (middle_of_first(floor), direction(facing + turn))
    expect reaches(edit floor, whole(at.minus(way.times(1400.0))), whole(at.plus(way.times(400.0))))
    floor.remove_line(floor.lines.size - 1)
  }

  expect floor.lines[1..].map(line => encloses(floor.lines[0], line)) == sides
}

type Inset = Int where 0 <= it <= 500
type Side = Int where 1200 <= it <= 3000
type Figure = box | wedge | ring

// A figure that starts near one of the floor's corners, or else along the edge from there.
data Outline {
  figure: Figure,
  across: Inset,
  down: Inset,
  is_along: Bool,
  width: Side,
  height: Side,
  is_reversed: Bool,
}

// It's laid out from the top left corner.
fn Outline.trail(self) -> List<Vector> {
  start = Vector(F64(@across + if @is_along or @figure == :ring { 3000 } else { 0 }), F64(@down))
  (w, h) = (F64(@width), F64(@height))
  offsets: List<Vector> = match @figure {
    :box => [Vector(w, 0.0), Vector(w, h), Vector(0.0, h)]
    :wedge => [Vector(w, 0.0), Vector(w, h)]
    :ring =>
      List.filled_by(35, i => Vector(0.0, h / 2.0).plus(direction(280 + 10 * i).times(h / 2.0)))
  }

  places = offsets.map(offset => start.plus(offset))
  [start] + (if @is_reversed { places.reversed() } else { places }) + [start]
}

test "wherever a stroke starts, by any edge or corner of either floor, coming back closes it" (
  outline: Outline,
  shape: Shape,
  flips: [Bool; 3],
  is_slow: Bool,
) {
  set_time_limit(120s)
  trail = outline.trail().map(place => {
    (x, y) = if flips[0] { (place.y, place.x) } else { (place.x, place.y) }
    Vector(
      if flips[1] { F64(shape.width) - x } else { x },
      if flips[2] { F64(shape.height) - y } else { y },
    )
  })

  var floor = Floor(shape)
  expect drag(edit floor, trail, moves: if is_slow { 40 } else { 1 }, waits: is_slow) == :closed
}

test "a thin wedge closes, though its way back along the edge meets its way out" {
  var floor = Floor()
  expect paint(edit floor, [(3000, 0), (5989, 1200), (5989, 0), (3000, 0)]) == :closed
}

test "a line that starts at the edge stays there, if the hand stops short of its ring" (
  is_slow: Bool,
) {
  places = [(6400, 100), (6400, 2000), (4000, 2000), (4000, 420), (6150, 420)]
  trail = places.map(((x, y)) => Vector(F64(x), F64(y)))
  var floor = Floor()
  expect drag(edit floor, trail, moves: if is_slow { 40 } else { 1 }, waits: is_slow) == :lifted
  expect whole(Vector.of(floor.lines[0].beads[0])) == (6400, 130)
}
