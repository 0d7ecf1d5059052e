// The floor checks a bend with a few whole numbers. This file proves that the curve of one that
// passes has the least radius everywhere. None of it runs.
import ./arithmetic { cube, cubes_compare, scaling_keeps_order, square_is_not_negative }
import ./bend { Bend, is_wide_turn, min_radius }
import ./curve { heading }

// A curve's radius is the cube of its speed, over the cross product of its first two derivatives.
// On a parabola, that's the cross product of the headings at its ends. This compares their squares.
pub proof fn round_bend_has_its_radius(bend: Bend, step: Int, steps: Int) {
  require bend.is_round() and 0 <= step <= steps and steps > 0

  spec way = heading(bend, step, steps)
  spec u = heading(bend, 0, 1)
  spec v = heading(bend, 1, 1)

  // The heading is `steps` times the first derivative.
  claim cube(way.squared())
    >= min_radius * min_radius * u.cross(v) * u.cross(v) * cube(steps * steps)

  (first, second, dot) = (i32(u.squared()), i32(v.squared()), i32(u.dot(v)))
  wide_turn_is_fast(
    first,
    second,
    dot,
    u.cross(v) * u.cross(v),
    steps - step,
    step,
    steps * steps,
    way.squared(),
  )
}

proof fn wide_turn_is_fast(
  first: i32,
  second: i32,
  dot: i32,
  cross_squared: Int,
  s: Int,
  t: Int,
  m: Int,
  speed: Int,
) {
  require is_wide_turn(first, second, dot) and first >= 0 and second >= 0
  require cross_squared == first * second - dot * dot and cross_squared >= 0
  require s >= 0 and t >= 0 and m == (s + t) * (s + t)
  require speed == s * s * first + 2 * s * t * dot + t * t * second
  claim cube(speed) >= min_radius * min_radius * cross_squared * cube(m)

  (shorter, bound) = (min(first, second), min_radius * min_radius * cross_squared)
  if dot >= shorter {
    // The curve is nowhere slower than at the end that has the shorter link.
    prove speed >= shorter * m
    cubes_compare(speed, 1, shorter, m, bound)
  } else {
    // The curve is nowhere slower than at its vertex.
    (change, along) = (first + second - 2 * dot, s * (first - dot) + t * (dot - second))
    prove speed * change == cross_squared * m + along * along
    square_is_not_negative(along)
    scaling_keeps_order(
      min_radius * min_radius * cube(change),
      cross_squared * cross_squared,
      cross_squared,
    )
    cubes_compare(speed, change, cross_squared, m, bound)
  }
}
