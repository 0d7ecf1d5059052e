// The curve that's drawn for a line. Each bead has a bend, which is a parabola from the middle of
// the link before it to the middle of the link after it. So it leaves each link in that link's own
// direction, and the next bend takes it up with no corner.
import ./line { Line }
import ./point { Point }

// A place in half units, in which the middle of a link is exact.
pub data Halves { x: Size, y: Size }

pub fn middle_of(a: Point, b: Point) -> Halves { Halves { x: a.x + b.x, y: a.y + b.y } }

// A bead and its neighbors. At an open line's end it's its own neighbor, so that bend is straight,
// and reaches the bead itself.
pub data Bend { before: Point, bead: Point, after: Point }

pub fn Bend.at(line: Line, bead: Size) -> Bend {
  require bead < line.beads.size

  Bend {
    before: line.beads[line.before(bead)],
    bead: line.beads[bead],
    after: line.beads[line.after(bead)],
  }
}

pub fn Bend.start(self) -> Halves { middle_of(@before, @bead) }
pub fn Bend.end(self) -> Halves { middle_of(@bead, @after) }

// A bend with a smaller radius than this is tight, and no stroke leaves one.
pub const min_radius = 10

// Whether the radius is at least that all along the bend, as radius.stet proves.
pub fn Bend.is_round(self) -> Bool {
  (ux, uy) = (@bead.x - @before.x, @bead.y - @before.y)
  (vx, vy) = (@after.x - @bead.x, @after.y - @bead.y)
  is_wide_turn(i32(ux * ux + uy * uy), i32(vx * vx + vy * vy), i32(ux * vx + uy * vy))
}

// Takes the squares of two links, and their dot product. A parabola is tightest at its vertex, or
// if that's beyond the bend, at the end that has the shorter link.
pub fn is_wide_turn(first: i32, second: i32, dot: i32) -> Bool {
  (shorter, change) = (i128(min(first, second)), i128(first) + second - 2 * i128(dot))
  cross_squared = i128(first) * second - i128(dot) * dot
  if dot >= shorter {
    shorter * shorter * shorter >= min_radius * min_radius * cross_squared
  } else {
    cross_squared * cross_squared >= min_radius * min_radius * change * change * change
  }
}

pub spec fn has_no_tight_bend(line: Line) -> Bool {
  every i in 0..line.beads.size { Bend.at(line, i).is_round() }
}

// A picture that was saved with a tight bend may keep it, but only exactly as it is.
pub spec fn gains_no_tight_bend(before: Line, after: Line) -> Bool {
  every i in 0..after.beads.size {
    Bend.at(after, i).is_round() or has_bend(before, Bend.at(after, i))
  }
}

pub fn check_bends(before: Line, after: Line) -> Bool {
  claim result == gains_no_tight_bend(before, after)

  if after == before { return true }
  for i in 0..after.beads.size {
    bend = Bend.at(after, i)
    if not bend.is_round() and not has_bend(before, bend) { return false }
  }

  true
}

fn has_bend(line: Line, bend: Bend) -> Bool {
  any i in 0..line.beads.size { Bend.at(line, i) == bend }
}
