// No stroke leaves a bend with a radius under 10, in its own line or in one that it pushes.
import ../art/outline { path_of }
import ../art/tracing { Piece, tight_bends }
import ../rules/floor { Floor }
import ./painter { laid, paint }
import ./starter { Starter }

fn kinks(floor: Floor) -> List<Piece> { floor.lines.flat_map(line => tight_bends(path_of(line))) }

fn expect_no_kinks(strokes: [List<(Int, Int)>]) {
  var floor = Floor()
  for places in strokes {
    _ = paint(edit floor, places)
    expect kinks(floor) == []
  }

  expect floor.lines.size == strokes.size
}

test "a loop that's pushed into the floor's corner gets no right angle" {
  expect_no_kinks([
    [(1400, 900), (600, 1900), (1700, 400)],
    [(400, 2300), (1000, 500)],
    [(300, 1100), (1900, 2400), (1100, 1200)],
    [(2000, 800), (900, 300), (300, 300)],
  ])
}

test "a short line that's pushed about gets no hook" {
  expect_no_kinks([
    [(1100, 1200), (2500, 1600)],
    [(900, 900), (1100, 1100)],
    [(2300, 2000), (1300, 400)],
    [(2100, 1400), (2000, 2000), (900, 1900)],
  ])
}

test "no pattern has a kink" {
  set_time_limit(120s)
  expect kinks(laid(each(Starter.all))) == []
}

type Hundreds = Int where 0 <= it <= 20

// The floor would refuse a kink, so this also checks that the lines find another way.
test "scribbles on top of each other leave no kink, and none is stopped" (
  strokes: [[(Hundreds, Hundreds); 3]; 5],
) {
  set_time_limit(120s)
  var floor = Floor()
  for places in strokes {
    expect paint(edit floor, places.map(((x, y)) => (5400 + 100 * x, 2600 + 100 * y))) is :lifted
      | :closed
    expect kinks(floor) == []
  }
}
