// The curve that's drawn for a line. Each bead has a bend, which is a parabola from the middle of
// the link before it to the middle of the link after it. So it leaves each link in that link's own
// direction, and the next bend takes it up with no corner.
import ./line { Line }
import ./point { Point }

// A place in half units, in which the middle of a link is exact.
pub data Halves { x: Size, y: Size }

pub fn middle_of(a: Point, b: Point) -> Halves { Halves { x: a.x + b.x, y: a.y + b.y } }

// A bead and its neighbors. At an open line's end it's its own neighbor, so that bend is straight,
// and reaches the bead itself.
pub data Bend { before: Point, bead: Point, after: Point }

pub fn Bend.at(line: Line, bead: Size) -> Bend {
  require bead < line.beads.size

  Bend {
    before: line.beads[line.before(bead)],
    bead: line.beads[bead],
    after: line.beads[line.after(bead)],
  }
}

pub fn Bend.start(self) -> Halves { middle_of(@before, @bead) }
pub fn Bend.end(self) -> Halves { middle_of(@bead, @after) }
