import ../paint/vector { Vector }
import ./samples { level, ring }

test "beads of two lines have to be more than 140 apart" {
  expect check_spaced([level(0, 0), level(0, 141)])
  expect not check_spaced([level(0, 0), level(0, 140)])
}

test "a line's ends may only be close if it's a loop" {
  closed = ring(Vector(500.0, 500.0), 300.0)
  expect check_spaced([closed])
  expect not check_spaced([Line { ..closed, is_closed: false }])
}

test "the grid agrees with comparing every pair, in either corner" (places: List<(u8, u8)>) {
  corner = each(0, long_side - 4 * 255)
  dots = places.map(((x, y)) => Point(corner + 4 * Int(x), corner + 4 * Int(y)))
  is_roomy = dots.all(a => dots.count(b => are_within(a, b, 140)) == 1)
  expect check_spaced(dots.map(dot => Line { beads: [dot] })) == is_roomy
}
