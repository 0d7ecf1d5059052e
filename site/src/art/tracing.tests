// Follows an SVG path as a plotter would, so that a test can measure what's drawn. It knows nothing
// of beads.
import ../paint/vector { Vector }

// A quadratic curve. A straight piece has its control point halfway along.
pub data Piece { from: Vector, control: Vector, to: Vector }

fn Piece.at(self, t: F64) -> Vector { @from.mix(@control, t).mix(@control.mix(@to, t), t) }

fn straight(from: Vector, to: Vector) -> Piece { Piece { from, control: from.mix(to, 0.5), to } }

fn place_in(pair: Str) -> Vector {
  [x, y] = pair.split(',').list().filter_map(part => part.to_float()) else panic("not a point")
  Vector(x, y)
}

// It panics if the pen is lifted on the way.
pub fn pieces(path: Str) -> List<Piece> {
  body = path.strip_prefix("M") else panic("a path begins with a move")
  words = body.replace("L", " ").replace("Q", " Q ").replace("Z", " Z").split(' ').list()
  start = place_in(words[0])
  var found = List<Piece>(), i = 1
  while i < words.size {
    from = found.last()?.to else start
    if words[i] == "Q" {
      found.push(Piece { from, control: place_in(words[i + 1]), to: place_in(words[i + 2]) })
      i += 2
    } else if words[i] != "Z" {
      found.push(straight(from, place_in(words[i])))
    } else if from != start or found.is_empty() {
      found.push(straight(from, start))
    }

    i += 1
  }

  found
}

// Places along the path, from its start to its end, with this many to each piece.
pub fn places_on(path: Str, each_piece: Size = 8) -> List<Vector> {
  all = pieces(path)
  [all[0].from] + all.flat_map(piece => {
    List.filled_by(each_piece, i => piece.at(F64(i + 1) / F64(each_piece)))
  })
}

pub fn length_of(path: Str) -> F64 {
  places = places_on(path)
  List.filled_by(places.size - 1, i => places[i].distance(places[i + 1])).sum()
}

expect length_of("M0,0 30,0L30,40Z") == 120.0 and length_of("M5,5Z") == 0.0

expect places_on("M0,0Q8,0 8,8.5", each_piece: 2)
  == [Vector(0.0, 0.0), Vector(6.0, 2.125), Vector(8.0, 8.5)]

// Places along the path that are ten units apart.
fn walk(path: Str) -> List<Vector> {
  places = places_on(path, each_piece: 64)
  var steps: List<Vector> = [places[0]], to_go = 10.0
  for i in 1..places.size {
    span = places[i - 1].distance(places[i])
    while to_go <= span {
      steps.push(places[i - 1].mix(places[i], to_go / span))
      to_go += 10.0
    }

    to_go -= span
  }

  steps
}

fn degrees_between(into: Vector, out: Vector) -> F64 {
  into.cross(out).atan2(into.dot(out)).abs() * 180.0 / 3.14159265
}

// The change of direction from each step of ten units to the next, in degrees. A loop is walked
// twice, so as to cross its seam.
pub fn turning(path: Str) -> List<F64> {
  steps = walk(if path.ends_with("Z") { path + " " + path[1..] } else { path })
  List.filled_by(max(steps.size - 2, 0), i => {
    degrees_between(steps[i + 1].minus(steps[i]), steps[i + 2].minus(steps[i + 1]))
  })
}

// The change of direction wherever two pieces meet, in degrees.
pub fn corners(path: Str) -> List<F64> {
  all = pieces(path)
  List.filled_by(if path.ends_with("Z") { all.size } else { all.size - 1 }, i => {
    (one, next) = (all[i], all[(i + 1) % all.size])
    degrees_between(one.to.minus(one.control), next.control.minus(next.from))
  })
}

// The least radius of a piece, from its speed and its change of speed at a hundred places along it.
fn Piece.least_radius(self) -> F64 {
  (into, out) = (@control.minus(@from).times(2.0), @to.minus(@control).times(2.0))
  var least = 1e9
  for i in 0..=100 {
    way = into.mix(out, F64(i) / 100.0)
    swerve = way.cross(out.minus(into)).abs()
    if swerve > 0.0 { least = min(least, way.dot(way) * way.length() / swerve) }
  }

  least
}

// The pieces that bend with a radius under 10.
pub fn tight_bends(path: Str) -> List<Piece> {
  pieces(path).filter(piece => piece.least_radius() < 10.0)
}

// A right angle whose legs are n long has a radius of n / √2.
expect tight_bends("M0,0Q14,0 14,14").size == 1 and tight_bends("M0,0Q15,0 15,15L15,16") == []

fn distance_from(place: Vector, places: [Vector]) -> F64 {
  var least = place.distance(places[0])
  for i in 1..places.size {
    (a, way) = (places[i - 1], places[i].minus(places[i - 1]))
    along = place.minus(a).dot(way) / max(way.dot(way), 1e-9)
    least = min(least, a.plus(way.times(along.clamp(0.0, 1.0))).distance(place))
  }

  least
}

// Which of many places, just inside a ring and all the way round it, a path of this width paints.
pub fn paint_round_ring(path: Str, width: Int, middle: Vector, radius: Int) -> List<Int> {
  places = places_on(path, each_piece: 32)
  List.filled_by(3600, i => i).filter(i => {
    place = middle.plus(Vector.at_angle(F64(i) * 3.14159265 / 1800.0).times(F64(radius) - 0.1))
    distance_from(place, places) <= F64(width) / 2.0
  })
}

// The furthest that either path gets from the other.
pub fn straying(one: Str, other: Str) -> F64 {
  (these, those) = (places_on(one), places_on(other))
  (these.map(it => distance_from(it, those)) + those.map(it => distance_from(it, these))).max()
    else 0.0
}

expect turning("M0,0 20,0 20,20").map(turn => turn.round()) == [0.0, 90.0, 0.0]
expect corners("M0,0 20,0 20,20Z").map(turn => turn.round()) == [90.0, 135.0, 135.0]
expect straying("M0,0 40,0", "M0,0 20,7 40,0") == 7.0
