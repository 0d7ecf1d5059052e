// Follows an SVG path as a plotter would, so that a test can measure what's drawn. It knows nothing
// of beads.
import ../paint/vector { Vector }

// A quadratic curve. A straight piece has its control point halfway along.
pub data Piece { from: Vector, control: Vector, to: Vector }

fn Piece.at(self, t: F64) -> Vector { @from.mix(@control, t).mix(@control.mix(@to, t), t) }

fn straight(from: Vector, to: Vector) -> Piece { Piece { from, control: from.mix(to, 0.5), to } }

fn place_in(pair: Str) -> Vector {
  [x, y] = pair.split(',').list().filter_map(part => part.to_float()) else panic("not a point")
  Vector(x, y)
}

// It panics if the pen is lifted on the way.
pub fn pieces(path: Str) -> List<Piece> {
  body = path.strip_prefix("M") else panic("a path begins with a move")
  words = body.replace("L", " ").replace("Q", " Q ").replace("Z", " Z").split(' ').list()
  start = place_in(words[0])
  var found = List<Piece>(), i = 1
  while i < words.size {
    from = found.last()?.to else start
    if words[i] == "Q" {
      found.push(Piece { from, control: place_in(words[i + 1]), to: place_in(words[i + 2]) })
      i += 2
    } else if words[i] != "Z" {
      found.push(straight(from, place_in(words[i])))
    } else if from != start or found.is_empty() {
      found.push(straight(from, start))
    }

    i += 1
  }

  found
}

// Places along the path, from its start to its end, with this many to each piece.
pub fn places_on(path: Str, each_piece: Size = 8) -> List<Vector> {
  all = pieces(path)
  [all[0].from] + all.flat_map(piece => {
    List.filled_by(each_piece, i => piece.at(F64(i + 1) / F64(each_piece)))
  })
}

pub fn length_of(path: Str) -> F64 {
  places = places_on(path)
  List.filled_by(places.size - 1, i => places[i].distance(places[i + 1])).sum()
}

expect length_of("M0,0 30,0L30,40Z") == 120.0 and length_of("M5,5Z") == 0.0

expect places_on("M0,0Q8,0 8,8.5", each_piece: 2)
  == [Vector(0.0, 0.0), Vector(6.0, 2.125), Vector(8.0, 8.5)]
