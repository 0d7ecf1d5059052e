// No stroke leaves a bend with a radius under 10, in its own line or in one that it pushes.
import ../art/outline { path_of }
import ../art/tracing { Piece, tight_bends }
import ../rules/floor { Floor }
import ../rules/line { Line }
import ../rules/pin { Pin }
import ../rules/samples { Degrees, direction, floor_of }
import ./painter { laid, paint, reaches, whole }
import ./pattern { Pattern }
import ./vector { Vector }

fn tight_bends_on(floor: Floor) -> List<Piece> {
  floor.lines.flat_map(line => tight_bends(path_of(line)))
}

fn expect_no_tight_bends(strokes: [List<(Int, Int)>]) {
  var floor = Floor()
  for places in strokes {
    _ = paint(edit floor, places)
    expect tight_bends_on(floor) == []
  }

  expect floor.lines.size == strokes.size
}

test "a loop that's pushed into the floor's corner gets no right angle" {
  expect_no_tight_bends([
    [(1400, 900), (600, 1900), (1700, 400)],
    [(400, 2300), (1000, 500)],
    [(300, 1100), (1900, 2400), (1100, 1200)],
    [(2000, 800), (900, 300), (300, 300)],
  ])
}

test "a short line that's pushed about gets no hook" {
  expect_no_tight_bends([
    [(1100, 1200), (2500, 1600)],
    [(900, 900), (1100, 1100)],
    [(2300, 2000), (1300, 400)],
    [(2100, 1400), (2000, 2000), (900, 1900)],
  ])
}

test "no pattern has a tight bend" {
  set_time_limit(120s)
  expect tight_bends_on(laid(each(Pattern.all))) == []
}

type Hundreds = Int where 0 <= it <= 20

// The floor would refuse a tight bend, so this also checks that the lines find another way.
test "scribbles on top of each other leave no tight bend, and none is stopped" (
  strokes: [[(Hundreds, Hundreds); 3]; 5],
) {
  set_time_limit(120s)
  var floor = Floor()
  for places in strokes {
    expect paint(edit floor, places.map(((x, y)) => (5400 + 100 * x, 2600 + 100 * y))) is :lifted
      | :closed
    expect tight_bends_on(floor) == []
  }
}

type Stub = Int where 2 <= it <= 30
type Turn = Int where 20 <= it <= 44

// A line from an old picture, which turns at each end of one very short link in its middle.
data Crook { facing: Degrees, stub: Stub, turn: Turn }

const corner = Vector(6400.0, 3600.0)

fn Crook.line(self) -> Line {
  end = corner.plus(direction(@facing).times(F64(@stub)))
  into =
    List.filled_by(20, i => corner.minus(direction(@facing - @turn).times(100.0 * F64(19 - i))))
  out = List.filled_by(20, i => end.plus(direction(@facing + @turn).times(100.0 * F64(i))))
  Line { beads: (into + out).map(place => place.rounded()) }
}

// Pushes the line sideways at one of its beads.
fn gives_way(crook: Crook, bead: Size, is_leftward: Bool, pins: [Pin]) -> Bool {
  line = crook.line()
  var floor = floor_of([line], pins)
  (was, at) = (tight_bends_on(floor), Vector.of(line.beads[bead]))
  side = direction(
    crook.facing
      + (if bead < 20 { -crook.turn } else { crook.turn })
      + if is_leftward { -90 } else { 90 }
  )
  reaches(edit floor, whole(at.minus(side.times(300.0))), whole(at.plus(side.times(500.0))))
    and tight_bends_on(floor).all(bend => was.has(bend))
}

type Bead = Int where 0 <= it < 40

test "a line that was saved with a tight bend gives way anywhere, and gains no other" (
  crook: Crook,
  bead: Bead,
  is_leftward: Bool,
) {
  set_time_limit(120s)
  expect gives_way(crook, bead, is_leftward, [])
}

type Overlap = Int where -120 <= it <= 120

test "a line that has a tight bend at the rim of a pin gives way too" (
  crook: Crook,
  overlap: Overlap,
  is_leftward: Bool,
) {
  set_time_limit(120s)
  at = corner.minus(direction(crook.facing - crook.turn).times(F64(260 - overlap)))
  expect gives_way(crook, 29, is_leftward, [Pin { at: at.rounded() }])
}
