// The way from one place to another, for the proofs. None of it runs.
import ./arithmetic { product_is_at_most, root_is_at_most }

pub spec data Offset { x: Int, y: Int }

pub spec fn Offset.squared(self) -> Int { @x * @x + @y * @y }

pub spec fn Offset.dot(self, other: Offset) -> Int { @x * other.x + @y * other.y }
pub spec fn Offset.cross(self, other: Offset) -> Int { @x * other.y - @y * other.x }

pub spec fn Offset.minus(self, other: Offset) -> Offset {
  Offset { x: @x - other.x, y: @y - other.y }
}

pub proof fn legs_span_little(u: Offset, v: Offset, w: Offset) {
  claim u.minus(w).squared() <= 2 * u.minus(v).squared() + 2 * w.minus(v).squared()
}

// The triangle inequality.
pub proof fn difference_is_short(u: Offset, v: Offset, a: Int, b: Int) {
  require a >= 0 and b >= 0 and u.squared() <= a * a and v.squared() <= b * b
  claim u.minus(v).squared() <= (a + b) * (a + b)

  (dot, cross) = (u.x * v.x + u.y * v.y, u.x * v.y - u.y * v.x)
  prove dot * dot + cross * cross == u.squared() * v.squared()
  product_is_at_most(u.squared(), a * a, v.squared(), b * b)
  root_is_at_most(-dot, a * b)
}
