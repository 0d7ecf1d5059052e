// Plain facts about whole numbers, which the other proofs use. None of it runs.

pub proof fn square_is_not_negative(x: Int) { claim x * x >= 0 }

pub proof fn product_is_at_most(x: Int, most_x: Int, y: Int, most_y: Int) {
  require 0 <= x <= most_x and 0 <= y <= most_y
  claim x * y <= most_x * most_y
}

pub proof fn root_is_at_most(x: Int, most: Int) {
  require most >= 0 and x * x <= most * most
  claim x <= most
}

pub proof fn scaling_keeps_order(small: Int, large: Int, factor: Int) {
  require factor >= 0
  claim (small * factor <= large * factor) == (small <= large or factor == 0)
}

pub spec fn cube(x: Int) -> Int { x * x * x }

pub proof fn cubes_compare(x: Int, scale: Int, least: Int, m: Int, bound: Int) {
  require scale > 0 and least >= 0 and m >= 0 and bound >= 0
  require x * scale >= least * m and cube(least) >= bound * cube(scale)
  claim cube(x) >= bound * cube(m)

  cube_grows(least * m, x * scale)
  scaling_keeps_order(bound * cube(scale), cube(least), cube(m))
  scaling_keeps_order(bound * cube(m), cube(x), cube(scale))
}

proof fn cube_grows(small: Int, large: Int) {
  require 0 <= small <= large
  claim cube(small) <= cube(large)
}
