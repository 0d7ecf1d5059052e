// A line that's pushed along its length keeps at least half of it, and gets out of the way.
import ../rules/floor { Floor }
import ../rules/line { Line }
import ../rules/pin { Pin }
import ../rules/point { Point }
import ../rules/samples { floor_of, ring }
import ./painter {
  beads_under, bump, laid, lead, length, lift, links_in_rings, paint, reaches, sharpest_turn, whole,
  wrinkling,
}
import ./vector { Vector }

fn with_line() -> Floor {
  var floor = Floor()
  expect reaches(edit floor, (4000, 3600), (7000, 3600))
  floor
}

test "a line that's pushed squarely on its end keeps half its length" {
  var floor = with_line()
  expect reaches(edit floor, (2000, 3600), (8000, 3600))
  expect length(floor.lines[0]) >= 1500.0
}

test "a line that's pushed toward the pin on its other end bends smoothly aside" {
  pin = Pin { at: Point(7000, 3600) }
  var floor = with_line()
  floor.add_pin(pin)
  patch = (beads_under(pin, floor), links_in_rings(floor))
  expect reaches(edit floor, (2000, 3600), (6000, 3600))
  expect length(floor.lines[0]) >= 1500.0
  expect patch.0.size >= 3 and (beads_under(pin, floor), links_in_rings(floor)) == patch
  expect sharpest_turn(floor.lines) < 0.3 and wrinkling(floor.lines[..1]) < 0.1
}

test "a line through the stripes outlasts a combing back the other way" {
  set_time_limit(120s)
  var floor = laid(:stripes)
  expect reaches(edit floor, (800, 1500), (8800, 1500))
  expect reaches(edit floor, (12_000, 2550), (4000, 2550))
  expect length(floor.lines[22]) >= 4000.0
  expect wrinkling(floor.lines[22..23]) < 0.1
}

test "a line that's held in the middle makes room on the side that's pushed, and not past the pin" {
  var floor = with_line()
  floor.add_pin(Pin { at: Point(6300, 3600) })
  beyond = floor.lines[0].beads.filter(bead => bead.x > 6300)
  expect reaches(edit floor, (2000, 3600), (5700, 3600))
  expect length(floor.lines[0]) >= 1500.0
  expect floor.lines[0].beads.filter(bead => bead.x > 6300) == beyond
}

// Two rows of pins leave the line no way aside, and another pin holds its far end.
fn in_dead_end() -> Floor {
  var floor = with_line()
  floor.add_pin(Pin { at: Point(7000, 3600) })
  for x in 4000..=7000 by 200 {
    for y in [2590, 4610] { floor.add_pin(Pin { at: Point(x, y), reach: 1000 }) }
  }

  floor
}

test "a line with nowhere to go stops the brush, and then holds" {
  var floor = in_dead_end()
  var stroke = bump(edit floor, Vector(2000.0, 3600.0), Vector(6500.0, 3600.0))
  stuck = copy floor
  lead(edit stroke, edit floor, Vector(6700.0, 3600.0))
  lift(edit stroke, edit floor)
  expect stroke.stage == :stopped and floor == stuck
  expect 1500.0 <= length(floor.lines[0]) < 1800.0
}

test "a line that has been squeezed stays as it is while the brush paints far away" {
  var floor = in_dead_end()
  expect paint(edit floor, [(2000, 3600), (6500, 3600)]) == :stopped
  squeezed = copy floor.lines
  expect reaches(edit floor, (10_000, 6500), (12_000, 6500))
  expect floor.lines[..2] == squeezed
}

test "a small loop that has been shortened still slides, however far it's pushed" {
  small = ring(Vector(1500.0, 3600.0), 120.0)
  lines = [Line { ..small, pushed_from: (length(small) * 1.8).to_int_clamped(0, 9999) }]
  var floor = floor_of(lines)
  for _ in 0..20 {
    at = whole(Vector.of(floor.lines[0].beads[4]))
    expect reaches(edit floor, (at.0 - 300, at.1), (at.0 + 300, at.1))
    floor.remove_line(1)
  }

  expect length(floor.lines[0]) >= length(small)
}
