// What's under the hand, for the pin and the eraser.
import ../rules/floor { Floor }
import ../rules/pin { Pin, max_reach, min_reach, pin_rim }
import ../rules/point { Point, are_within, distance_squared }
import ./vector { Vector }

const pick_range = 150

// The pin at `at` whose ring passes through the hand, as nearly as it can.
pub fn pin_through(at: Point, hand: Vector) -> Pin {
  reach = Vector.of(at).distance(hand) + F64(pin_rim)
  Pin { at, reach: reach.to_int_clamped(min_reach, max_reach) }
}

pub fn pin_at(floor: Floor, at: Point) -> Size? {
  floor.pins.find_last_where(pin => are_within(pin.at, at, pick_range))
}

pub fn line_at(floor: Floor, at: Point) -> Size? {
  var found: Size? = none, least = pick_range * pick_range
  for index, line in floor.lines {
    for bead in line.beads {
      if distance_squared(bead, at) >= least { continue }
      least = distance_squared(bead, at)
      found = index
    }
  }

  found
}
