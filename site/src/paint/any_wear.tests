// However a line is pushed, it keeps half of what was painted, and it moves into bare floor.
import random
import ../rules/floor { Floor }
import ../rules/line { Line }
import ../rules/pin { Pin }
import ../rules/samples { Degrees, direction, floor_of, stripe }
import ./painter { circle, encloses, has_crossing, length, paint, reaches, tip, turns, whole }
import ./vector { Vector }

const middle = Vector(6400.0, 3600.0)

type Length = Int where 200 <= it <= 3000
type Miss = Int where -60 <= it <= 60
type Stripes = Int where 0 <= it <= 3

// What lies at the line's far end.
type Backing = bare | pin | edge

// A straight line that the brush meets end on, perhaps with some stripes in between.
data Prod {
  facing: Degrees,
  length: Length,
  backing: Backing,
  is_reversed: Bool,
  miss: Miss,
  stripes: Stripes,
}

// Against the edge, the line lies square to it.
fn Prod.heading(self) -> Int {
  if @backing == :edge { @facing / 90 * 90 } else { @facing }
}

// The place that's this far short of the line's far end.
fn Prod.way(self, distance: Int, aside: Int = 0) -> Vector {
  to_end = if @backing != :edge { 1500 } else if @heading() % 180 == 0 { 6100 } else { 3300 }
  middle
    .plus(direction(@heading()).times(F64(to_end - distance)))
    .plus(direction(@heading() + 90).times(F64(aside)))
}

// Whether a line turns one way and the other by turns, at `count` beads in a row.
fn zigzags(line: Line, count: Int, least_turn: F64) -> Bool {
  angles = turns(line)
  any end in count..=angles.size {
    angles[end - count..end].all(angle => angle.abs() > least_turn)
      and every i in end - count + 1..end { angles[i - 1] * angles[i] < 0.0 }
  }
}

fn expect_to_give_way(prod: Prod) {
  // The brush makes for just short of a pin or the edge, leaving room for the lines to lie in.
  room = if prod.backing == :bare { -300 } else { 700 + 170 * prod.stripes }
  near_end = prod.length + if prod.backing == :bare { 0 } else { 700 }
  stripes = List.filled_by(prod.stripes, i => {
    stripe(prod.way(near_end + 200 * (i + 1)), prod.heading())
  })

  var floor = floor_of(stripes)
  ends = [whole(prod.way(near_end)), whole(prod.way(0))]
  _ = paint(edit floor, if prod.is_reversed { [ends[1], ends[0]] } else { ends })
  painted = length(floor.lines[prod.stripes])
  if prod.backing == :pin { floor.add_pin(Pin { at: prod.way(0).rounded() }) }

  from = prod.way(near_end + 200 * prod.stripes + 300, aside: prod.miss)
  expect reaches(edit floor, whole(from), whole(prod.way(room, aside: prod.miss)))
  line = floor.lines[prod.stripes]
  expect length(line) >= painted / 2.0

  // A line may have a corner where it leaves a pin, since the bead there can't move.
  loose = Line { beads: line.beads.filter(bead => not floor.pins.any(pin => pin.holds(bead))) }
  expect not zigzags(loose, 2, 0.5) and not zigzags(loose, 3, 0.2)
}

test "a pinned line doesn't zigzag where stripes press on its end" {
  (facing, drawn, is_reversed, miss, stripes) = each(
    (280, 274, false, 0, 2),
    (290, 382, false, -47, 1),
    (258, 366, true, -20, 1),
    (11, 2999, true, -16, 3),
    (247, 300, true, -37, 2),
  )
  expect_to_give_way(Prod { facing, length: drawn, backing: :pin, is_reversed, miss, stripes })
}

test "any line that's pushed on its end keeps half its length, and gets smoothly out of the way" (
  prod: Prod,
) {
  set_time_limit(120s)
  expect_to_give_way(prod)
}

type Ending = reached | stopped_beside_line | stopped_at_end

// Pushes a pinned line on its end, with a row of pins lying `gap` to one side of it.
fn push_along_pins(facing: Int, gap: Int, is_leftward: Bool) -> Ending {
  (way, side) = (direction(facing), direction(facing + if is_leftward { -90 } else { 90 }))
  var floor = Floor()
  _ = paint(edit floor, [whole(middle.plus(way.times(-2000.0))), whole(middle)])
  painted = length(floor.lines[0])
  floor.add_pin(Pin { at: middle.rounded() })
  for back in 0..=2000 by 250 {
    at = middle.plus(way.times(-F64(back))).plus(side.times(400.0 + F64(gap)))
    floor.add_pin(Pin { at: at.rounded(), reach: 400 })
  }

  (from, to) = (middle.plus(way.times(-2500.0)), middle.plus(way.times(-750.0)))
  has_reached = reaches(edit floor, whole(from), whole(to))
  expect length(floor.lines[0]) >= painted / 2.0
  if has_reached { return :reached }
  is_past = tip(floor).minus(Vector.of(floor.lines[0].beads[0])).dot(way) > 0.0
  if is_past { :stopped_beside_line } else { :stopped_at_end }
}

test "a line's end doesn't wedge itself between the brush and a row of pins" {
  expect push_along_pins(each(87, 171), 120, true) == :reached
}

type Gap = Int where 30 <= it <= 450

test "a pinned line that lies along a row of pins gets out of the way on its open side" (
  facing: Degrees,
  gap: Gap,
  is_leftward: Bool,
) {
  set_time_limit(120s)
  ending = push_along_pins(facing, gap, is_leftward)

  // A line may slip into a gap that only just fits it. Then it's a pin on the flank that stops the
  // brush, and not the line's end.
  expect ending == :reached or (ending == :stopped_beside_line and 110 < gap < 150)
}

test "a line keeps half its length however many strokes push it on its ends" (
  drawn: Length,
  ends: [Bool; 8],
) {
  set_time_limit(120s)
  var floor = Floor()
  _ = paint(edit floor, [(6400 - drawn / 2, 3600), (6400 + drawn / 2, 3600)])
  painted = length(floor.lines[0])
  for is_start in ends {
    beads = if is_start { floor.lines[0].beads } else { floor.lines[0].beads.reversed() }
    end = Vector.of(beads[0])
    way = end.toward(Vector.of(beads[1]))
    _ = paint(edit floor, [whole(end.minus(way.times(250.0))), whole(end.plus(way.times(700.0)))])
    floor.remove_line(1)
    expect length(floor.lines[0]) >= painted / 2.0
  }
}

// A wave, a ring or a fast zigzag, anywhere on the floor.
fn doodle(seed: Int) -> List<(Int, Int)> {
  var hand = random.new(seed)
  (x, y) = (400 + hand.below(12_000), 400 + hand.below(6400))
  match hand.below(3) {
    0 => circle(x, y, F64(300 + hand.below(700)))
    1 => List.filled_by(4, _ => (x - 2000 + hand.below(4000), y - 1500 + hand.below(3000)))
    else => {
      (facing, step, height) = (hand.below(360), 50 + hand.below(150), 100 + hand.below(500))
      List.filled_by(
        30,
        i => whole(
          Vector(F64(x), F64(y))
            .plus(direction(facing).times(F64(step * i)))
            .plus(direction(facing + 90).times(F64(height) * (0.3 * F64(i)).sin()))
        ),
      )
    }
  }
}

test "through fifty doodles, every line and loop keeps half its length, and each dot its ring" {
  set_time_limit(120s)
  rings = [(2500, 2000), (9500, 2000), (3500, 5200), (10_000, 5200)].flat_map(((x, y)) => [
    circle(x, y, 950.0),
    [(x, y)],
  ])
  first = each(100, 200, 300)
  var floor = Floor(), painted = List<F64>()
  for n, places in rings + List.filled_by(50, i => doodle(first + i)) {
    _ = paint(edit floor, places)
    painted.extend(floor.lines[painted.size..].map(length))
    for k, line in floor.lines { expect length(line) >= painted[k] / 2.0 }
    for dot in 1..=min(n, 7) by 2 { expect encloses(floor.lines[dot - 1], floor.lines[dot]) }
  }

  expect floor.lines.size >= 55 and not has_crossing(floor.lines)
}
