// Lines and floors for any test, built bead by bead and not painted.
import ../paint/vector { Vector }
import ./floor { Floor, Shape }
import ./line { Line }
import ./pin { Pin }
import ./point { Point }

pub type Degrees = Int where 0 <= it < 360

pub const half_turn = 3.14159265

pub fn direction(degrees: Int) -> Vector { Vector.at_angle(F64(degrees) * half_turn / 180.0) }

// A level line, whose beads are 100 apart.
pub fn level(x: Int, y: Int, beads: Size = 10) -> Line {
  Line { beads: List.filled_by(beads, i => Point(x + 100 * i, y)) }
}

// A straight line across the way that's `facing`, whose beads are 80 apart.
pub fn stripe(through: Vector, facing: Int, beads: Size = 21) -> Line {
  Line {
    beads: List.filled_by(beads, i => {
      through.plus(direction(facing + 90).times(80.0 * F64(i - beads / 2))).rounded()
    }),
  }
}

pub fn ring(middle: Vector, radius: F64) -> Line {
  count = (radius / 13.0).to_int_clamped(6, 999)
  beads = List.filled_by(count, i => {
    middle.plus(Vector.at_angle(2.0 * half_turn * F64(i) / F64(count)).times(radius)).rounded()
  })

  Line { beads, is_closed: true }
}

pub fn floor_of(lines: [Line], pins: [Pin] = [], shape: Shape = :wide) -> Floor {
  Floor.of(shape, lines, pins) else panic("the test's lines are legal")
}
