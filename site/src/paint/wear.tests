// A line that's pushed along its length keeps at least half of it, and gets out of the way.
import ../rules/floor { Floor }
import ../rules/pin { Pin }
import ../rules/point { Point }
import ./painter { beads_under, laid, length, links_in_rings, reaches, sharpest_turn, wrinkling }

fn with_line() -> Floor {
  var floor = Floor()
  expect reaches(edit floor, (4000, 3600), (7000, 3600))
  floor
}

test "a line that's pushed squarely on its end keeps half its length" {
  var floor = with_line()
  expect reaches(edit floor, (2000, 3600), (8000, 3600))
  expect length(floor.lines[0]) >= 1500.0
}

test "a line that's pushed toward the pin on its other end bends smoothly aside" {
  pin = Pin { at: Point(7000, 3600) }
  var floor = with_line()
  floor.add_pin(pin)
  patch = (beads_under(pin, floor), links_in_rings(floor))
  expect reaches(edit floor, (2000, 3600), (6000, 3600))
  expect length(floor.lines[0]) >= 1500.0
  expect patch.0.size >= 3 and (beads_under(pin, floor), links_in_rings(floor)) == patch
  expect sharpest_turn(floor.lines) < 0.3 and wrinkling(floor.lines[..1]) < 0.1
}

test "a line through the stripes outlasts a combing back the other way" {
  set_time_limit(120s)
  var floor = laid(:stripes)
  expect reaches(edit floor, (800, 1500), (8800, 1500))
  expect reaches(edit floor, (12_000, 2550), (4000, 2550))
  expect length(floor.lines[22]) >= 4000.0
  expect wrinkling(floor.lines[22..23]) < 0.1
}
