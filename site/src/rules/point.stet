// Places on the floor. They're whole numbers, so every rule is decided exactly. Ten units are about
// a pixel on a laptop.
import json { Json }

pub const long_side = 12_800
pub const short_side = 7_200

pub type Coordinate = Int where 0 <= it <= long_side
pub data Point { x: Coordinate, y: Coordinate }
Point is Json

pub fn Point.new(x: Coordinate, y: Coordinate) -> Point { Point { x, y } }

pub fn distance_squared(a: Point, b: Point) -> Int {
  (a.x - b.x) * (a.x - b.x) + (a.y - b.y) * (a.y - b.y)
}

pub fn are_within(a: Point, b: Point, distance: Coordinate) -> Bool {
  distance_squared(a, b) <= distance * distance
}

// The distance between two points, rounded down.
pub fn distance_down(a: Point, b: Point) -> Int {
  claim result >= 0 and result * result <= distance_squared(a, b)
  claim (result + 1) * (result + 1) > distance_squared(a, b)

  distance_squared(a, b).isqrt()
}

// The distance between two points, rounded up.
pub fn distance_up(a: Point, b: Point) -> Int {
  claim result >= 0 and result * result >= distance_squared(a, b)
  claim result == 0 or (result - 1) * (result - 1) < distance_squared(a, b)

  root = distance_down(a, b)
  if root * root < distance_squared(a, b) { root + 1 } else { root }
}

// Whether the way from a through b to c turns by less than a right angle.
pub fn is_gentle_turn(a: Point, b: Point, c: Point) -> Bool {
  (b.x - a.x) * (c.x - b.x) + (b.y - a.y) * (c.y - b.y) > 0
}

expect are_within(Point(1, 1), Point(4, 5), 5)
expect not are_within(Point(1, 1), Point(4, 6), 5)
expect is_gentle_turn(Point(0, 0), Point(9, 0), Point(10, 9))
expect not is_gentle_turn(Point(0, 0), Point(9, 0), Point(9, 9))
