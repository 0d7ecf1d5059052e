// Lines for the tests of the rules.
import ./line { Line }
import ./point { Point }

// A level line, whose beads are 100 apart.
pub fn level(x: Int, y: Int, beads: Size = 10) -> Line {
  Line { beads: List.filled_by(beads, i => Point(x + 100 * i, y)) }
}

pub fn ring(x: Int, y: Int, radius: Int) -> Line {
  count = radius / 15
  beads = List.filled_by(count, i => {
    angle = 6.283185 * F64(i) / F64(count)
    Point(
      (F64(x) + F64(radius) * angle.cos()).to_int_clamped(0, 9999),
      (F64(y) + F64(radius) * angle.sin()).to_int_clamped(0, 9999),
    )
  })

  Line { beads, is_closed: true }
}
