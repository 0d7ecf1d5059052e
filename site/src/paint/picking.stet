// What's under the hand, for the pin and the eraser.
import ../rules/floor { Floor }
import ../rules/line { Line }
import ../rules/pin { Pin, max_reach, min_reach }
import ../rules/point { Point, are_within, distance_squared }
import ./vector { Vector }

const pick_range = 150

// A pin that's dragged out holds this far beyond the hand, so its ring passes just inside it.
const overreach = 70.0

// The pin at `at` that's dragged out to the hand, as nearly as it can be.
pub fn pin_through(at: Point, hand: Vector) -> Pin {
  reach = Vector.of(at).distance(hand) + overreach
  Pin { at, reach: reach.to_int_clamped(min_reach, max_reach) }
}

expect [0.0, 600.0, 3000.0].map(x => pin_through(Point(0, 0), Vector(x, 0.0)).reach)
  == [260, 670, 2000]

pub fn pin_at(floor: Floor, at: Point) -> Size? {
  claim (result is none) == every pin in floor.pins { not are_within(pin.at, at, pick_range) }

  // No other pin is nearer to the hand.
  claim if result is some(index) {
    index < floor.pins.size and every pin in floor.pins {
      distance_squared(floor.pins[index].at, at) <= distance_squared(pin.at, at)
    }
  }

  nearest = try floor.pins.min_by(pin => distance_squared(pin.at, at))
  if are_within(nearest.at, at, pick_range) { floor.pins.find(nearest) } else { none }
}

pub fn line_at(floor: Floor, at: Point) -> Size? {
  claim (result is none) == are_beyond(floor.lines, at, pick_range * pick_range)

  // No other line has a bead that's nearer to the hand.
  claim if result is some(index) {
    index < floor.lines.size and any bead in floor.lines[index].beads {
      are_beyond(floor.lines, at, distance_squared(bead, at))
    }
  }

  var found: Size? = none, least = pick_range * pick_range
  for index, line in floor.lines {
    invariant (found is none) == (least == pick_range * pick_range)
      and least <= pick_range * pick_range
    invariant if found is some(k) {
      k < floor.lines.size
        and any bead in floor.lines[k].beads { distance_squared(bead, at) == least }
    }

    invariant every k in 0..index {
      every bead in floor.lines[k].beads { distance_squared(bead, at) >= least }
    }

    for bead in line.beads {
      if distance_squared(bead, at) >= least { continue }
      least = distance_squared(bead, at)
      found = index
    }
  }

  found
}

// Whether every bead's squared distance from the point is at least this.
spec fn are_beyond(lines: [Line], at: Point, least: Int) -> Bool {
  every line in lines {
    every bead in line.beads { distance_squared(bead, at) >= least }
  }
}
