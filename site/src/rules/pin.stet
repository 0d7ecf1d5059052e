// A pin holds a round patch of the floor. Nothing in that patch moves, and nothing enters it.
import json { Json }
import ./point { Point, are_within }

pub const min_reach = 260
pub const max_reach = 2000

// A pin holds a little more than its ring shows, so that no paint that can move overlaps the ring.
const pin_rim = 79

pub type Reach = Int where min_reach <= it <= max_reach
pub data Pin { at: Point, reach: Reach = min_reach }
Pin is Json

pub fn ring_radius(pin: Pin) -> Int { pin.reach - pin_rim }

pub fn Pin.holds(self, point: Point) -> Bool { are_within(@at, point, @reach) }

pub fn is_held(pins: [Pin], point: Point) -> Bool {
  claim result == any pin in pins { pin.holds(point) }

  pins.any(pin => pin.holds(point))
}
