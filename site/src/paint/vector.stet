// Places and directions as floats, for the physics. The rules use whole numbers instead.
import ../rules/point { Point, long_side }

pub data Vector { x: F64, y: F64 }

pub fn Vector.new(x: F64, y: F64) -> Vector { Vector { x, y } }
pub fn Vector.of(point: Point) -> Vector { Vector(F64(point.x), F64(point.y)) }
pub fn Vector.at_angle(angle: F64) -> Vector { Vector(angle.cos(), angle.sin()) }

pub fn Vector.rounded(self) -> Point {
  Point(@x.round().to_int_clamped(0, long_side), @y.round().to_int_clamped(0, long_side))
}

pub fn Vector.plus(self, other: Vector) -> Vector { Vector(@x + other.x, @y + other.y) }
pub fn Vector.minus(self, other: Vector) -> Vector { Vector(@x - other.x, @y - other.y) }
pub fn Vector.times(self, factor: F64) -> Vector { Vector(@x * factor, @y * factor) }
pub fn Vector.dot(self, other: Vector) -> F64 { @x * other.x + @y * other.y }
pub fn Vector.cross(self, other: Vector) -> F64 { @x * other.y - @y * other.x }
pub fn Vector.length(self) -> F64 { @dot(self).sqrt() }
pub fn Vector.distance(self, other: Vector) -> F64 { @minus(other).length() }

// The place that's this fraction of the way to the other.
pub fn Vector.mix(self, other: Vector, fraction: F64) -> Vector {
  @plus(other.minus(self).times(fraction))
}

// The direction to another place. If they're the same place, any direction will do.
pub fn Vector.toward(self, other: Vector) -> Vector {
  distance = @distance(other)
  if distance < 1e-6 { Vector(1.0, 0.0) } else { other.minus(self).times(1.0 / distance) }
}

// Turns this direction toward another, by at most an angle.
pub fn Vector.turned_toward(self, other: Vector, most: F64) -> Vector {
  turn = Vector.at_angle(@cross(other).atan2(@dot(other)).clamp(-most, most))
  Vector(@x * turn.x - @y * turn.y, @x * turn.y + @y * turn.x)
}
