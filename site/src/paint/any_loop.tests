// A loop gives way on a bare floor, however small it is and whatever is in it.
import ../rules/floor { Floor }
import ./painter { circle, direction, encloses, paint, reaches, whole }
import ./vector { Vector }

const middle = Vector(6400.0, 3600.0)

type Degrees = Int where 0 <= it < 360
type Radius = Int where 250 <= it <= 600
type Percent = Int where 0 <= it <= 100
type Length = Int where 0 <= it <= 400

// A dash or a dot, which starts this far out toward the loop.
data Mark { bearing: Degrees, depth: Percent, heading: Degrees, length: Length }

fn Mark.places(self, radius: Int) -> List<(Int, Int)> {
  start = middle.plus(direction(@bearing).times(F64((radius - 150) * @depth / 100)))
  [whole(start), whole(start.plus(direction(@heading).times(F64(@length))))]
}

fn middle_of_first(floor: Floor) -> Vector {
  beads = floor.lines[0].beads
  Vector(beads.sum(bead => F64(bead.x)), beads.sum(bead => F64(bead.y)))
    .times(1.0 / F64(beads.size))
}

test "any loop stretches for the marks that are made in it, and gives way with them from any side" (
  radius: Radius,
  marks: [Mark; 5],
  facing: Degrees,
) {
  set_time_limit(120s)
  var floor = Floor()
  expect paint(edit floor, circle(6400, 3600, F64(radius))) == :closed
  for mark in marks { expect paint(edit floor, mark.places(radius)) == :lifted }
  sides = floor.lines[1..].map(line => encloses(floor.lines[0], line))

  // These go back and forth, so the loop stays clear of the edge.
  for turn in [0, 180, 90, 270] {
    (at, way) = (middle_of_first(floor), direction(facing + turn))
    expect reaches(edit floor, whole(at.minus(way.times(1400.0))), whole(at.plus(way.times(400.0))))
    floor.remove_line(floor.lines.size - 1)
  }

  expect floor.lines[1..].map(line => encloses(floor.lines[0], line)) == sides
}
