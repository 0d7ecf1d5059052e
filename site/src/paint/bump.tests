// Leading the brush away once it has stopped.
import ../rules/floor { Floor }
import ../rules/pin { Pin }
import ../rules/point { Point }
import ../rules/samples { floor_of }
import ./painter {
  Pace, beads_under, bump, circle, encloses, follows, has_crossing, lead, lift, paint,
  painted_stripes, sharpest_turn, tip,
}
import ./picking { pin_through }
import ./vector { Vector }

const small_pin = Pin { at: Point(7000, 3600) }
const start = Vector(2000.0, 3600.0)
const past_pin = Vector(7200.0, 3600.0)

fn stripes_at_pin() -> Floor {
  var floor = painted_stripes([7000, 6600, 6200])
  floor.add_pin(small_pin)
  floor
}

test "a brush that hits a pin squarely follows the hand to either side, or back" {
  var floor = floor_of([], [small_pin]), stroke = bump(edit floor, start, past_pin)
  to = each(Vector(6500.0, 1000.0), Vector(3000.0, 1500.0), Vector(5000.0, 6200.0))
  expect follows(edit stroke, edit floor, past_pin, to, each(Pace.all))
}

test "a brush that hits a large pin at a slant follows the hand back" {
  hand = Vector(6800.0, 3000.0)
  var floor = floor_of([], [pin_through(small_pin.at, Vector(7800.0, 3600.0))])
  var stroke = bump(edit floor, Vector(2000.0, 3000.0), hand)
  expect follows(edit stroke, edit floor, hand, Vector(5000.0, 1000.0), each(Pace.all))
}

test "a brush that has packed stripes against a pin follows the hand, and the pin holds" {
  var floor = stripes_at_pin()
  patch = beads_under(small_pin, floor)
  var stroke = bump(edit floor, start, past_pin)
  expect follows(edit stroke, edit floor, past_pin, Vector(5000.0, 1500.0), each(Pace.all))
  expect patch.size >= 6
    and beads_under(small_pin, floor) == patch
    and not has_crossing(floor.lines)
}

test "a brush that has packed stripes against the edge follows the hand" {
  hand = Vector(12_700.0, 3600.0)
  var floor = painted_stripes([12_000, 11_600, 11_200])
  var stroke = bump(edit floor, Vector(8000.0, 3600.0), hand)
  expect follows(edit stroke, edit floor, hand, Vector(10_500.0, 1500.0), each(Pace.all))
}

test "a hand that trembles behind the pin moves no line, not even the new one" {
  var floor = stripes_at_pin()
  var stroke = bump(edit floor, start, past_pin)
  stuck = copy floor
  for i in 0..100 {
    lead(edit stroke, edit floor, Vector(F64(7200 + i * 173 % 401), F64(3560 + i * 37 % 81)))
  }

  lift(edit stroke, edit floor)
  expect stroke.stage == :stopped and floor == stuck
}

test "a hand that trembles just ahead of the brush doesn't make it creep" {
  var floor = floor_of([], [small_pin])
  var stroke = bump(edit floor, Vector(2021.0, 3600.0), Vector(6900.0, 3600.0))
  stuck = copy floor
  lead(edit stroke, edit floor, Vector(6900.0, 3650.0))
  expect stroke.stage == :blocked and floor == stuck
}

test "a brush that has packed twelve stripes against the edge turns back through them" {
  set_time_limit(120s)
  hand = Vector(12_400.0, 3600.0)
  var floor = painted_stripes(List.filled_by(12, i => 6200 + 450 * i))
  var stroke = bump(edit floor, Vector(5000.0, 3600.0), hand)
  expect follows(edit stroke, edit floor, hand, Vector(9350.0, 5500.0), each(Pace.jump, Pace.flick))
}

test "a hand that turns too late, or is gone before the brush gets to the pin, is still followed" {
  var floor = floor_of([], [small_pin])
  (corner, to) = each(((6850, 3600), (6850, 1000)), ((7200, 3600), (6500, 1000)))
  expect paint(edit floor, [(2000, 3600), corner, to, (9000, 1000)]) == :lifted
  beads = floor.lines[0].beads
  expect tip(floor).distance(Vector(9000.0, 1000.0)) <= 100.0
  expect beads.any(bead => Vector.of(bead).distance(Vector(F64(to.0), F64(to.1))) <= 200.0)
}

test "the turn is rounded, and changes only the last 300 of the line" {
  var floor = floor_of([], [small_pin]), stroke = bump(edit floor, start, past_pin)
  kept = floor.lines[0].beads.filter(bead => Vector.of(bead).distance(tip(floor)) >= 300.0)
  to = each(Vector(6500.0, 1000.0), Vector(3000.0, 1500.0), Vector(5000.0, 6200.0))
  expect follows(edit stroke, edit floor, past_pin, to, each(Pace.all))
  expect floor.lines[0].beads[..kept.size] == kept
  expect sharpest_turn(floor.lines) < 0.9
}

test "a brush that grazed a pin turns away from it, to follow a hand back between line and pin" {
  hand = Vector(7000.0, 3260.0)
  var floor = floor_of([], [Pin { at: Point(7000, 5200), reach: 2000 }])
  var stroke = bump(edit floor, Vector(1000.0, 3260.0), hand)
  expect follows(edit stroke, edit floor, hand, Vector(4000.0, 3700.0), each(Pace.all))
}

test "a hand that only slides about in a large pin moves nothing" {
  var floor = floor_of([], [Pin { at: Point(7000, 3600), reach: 2000 }])
  var stroke = bump(edit floor, start, Vector(5400.0, 3600.0))
  stuck = copy floor
  for y in 2600..=4600 by 50 { lead(edit stroke, edit floor, Vector(5400.0, F64(y))) }
  lift(edit stroke, edit floor)
  expect stroke.stage == :stopped and floor == stuck
}

// Two large pins leave a narrow way between them, and a small one shuts it.
const dead_end = [
  Pin { at: Point(6900, 1570), reach: 2000 },
  Pin { at: Point(6900, 5630), reach: 2000 },
  small_pin,
]

test "with no room to turn, the brush stays stopped and takes back none of its line" {
  var floor = floor_of([], dead_end), stroke = bump(edit floor, start, past_pin)
  stuck = copy floor
  to = each(Vector(3000.0, 3600.0), Vector(4000.0, 3000.0), Vector(6700.0, 500.0))
  _ = follows(edit stroke, edit floor, past_pin, to, each(Pace.all))
  expect stroke.stage == :stopped and floor == stuck
}

test "a turn that takes many frames shows nothing until the brush is clear" {
  var floor = stripes_at_pin()
  var stroke = bump(edit floor, start, past_pin), frames = 0
  stuck = copy floor
  stroke.lead_to(Vector(5000.0, 1500.0))
  while stroke.stage == :blocked and stroke.is_busy() {
    expect floor == stuck
    stroke.advance(edit floor, 1)
    frames += 1
  }

  expect stroke.stage == :painting and frames > 10
}

test "a loop that the brush has packed against a pin keeps its dot as the brush turns away" {
  var floor = Floor()
  _ = paint(edit floor, circle(6000, 3600, 500.0))
  _ = paint(edit floor, [(6000, 3600)])
  floor.add_pin(Pin { at: Point(7700, 3600), reach: 1000 })
  var stroke = bump(edit floor, start, past_pin)
  expect follows(edit stroke, edit floor, past_pin, Vector(5000.0, 1500.0), each(Pace.all))
  expect encloses(floor.lines[0], floor.lines[1]) and not encloses(floor.lines[0], floor.lines[2])
  expect not has_crossing(floor.lines)
}

test "a hand that slides out along a large pin's rim doesn't draw the brush into the pin again" {
  hand = Vector(6620.0, 3600.0)
  var floor = floor_of([], [Pin { at: Point(8118, 3600), reach: 1718 }])
  var stroke = bump(edit floor, Vector(6146.0, 3600.0), hand)
  expect follows(edit stroke, edit floor, hand, Vector(6386.0, 4100.0), :glide)
}

test "a stopped brush takes back nothing from under a pin that's put on its end" {
  var floor = floor_of([], [small_pin]), stroke = bump(edit floor, start, past_pin)
  floor.add_pin(Pin { at: tip(floor).rounded() })
  stuck = copy floor
  _ = follows(edit stroke, edit floor, past_pin, Vector(5000.0, 1500.0), each(Pace.all))
  expect stroke.stage == :stopped and floor == stuck
}
