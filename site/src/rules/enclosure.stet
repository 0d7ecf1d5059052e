// What it means to be inside a loop, and the proof that a small step can't change that. None of it
// runs.
import ./line { Line, is_smooth, max_link }
import ./motion { Motion, Tie, follows, max_shift }
import ./offset { Offset }
import ./pin { Pin, is_held }
import ./point { Point, are_within, distance_squared }
import ./spacing { bead_gap }

part enclosure_lemmas

// How many times a loop winds round a point. That's 0 if the point is outside it.
pub spec fn winding(ring: Line, point: Point) -> Int {
  last = ring.beads.last() else return 0
  crossings(ring, point, ring.beads.size - 1)
    + crossing(seen_from(point, last), seen_from(point, ring.beads[0]))
}

// A check on that definition, which would be no use if it were always 0.
pub proof fn square_winds_round_its_inside(point: Point) {
  require point.x != 10 and point.x != 90 and point.y != 10 and point.y != 90

  spec square = Line { beads: [Point(10, 10), Point(90, 10), Point(90, 90), Point(10, 90)] }
  claim winding(square, point) == if 10 < point.x < 90 and 10 < point.y < 90 { 1 } else { 0 }
}

// Whether all of a line is on the same side of a loop after a step as all of it was before.
pub spec fn keeps_side(ring: Line, line: Line, new_ring: Line, new_line: Line) -> Bool {
  every bead in line.beads {
    every new_bead in new_line.beads { winding(new_ring, new_bead) == winding(ring, bead) }
  }
}

pub spec fn is_clear_of(ring: Line, point: Point) -> Bool {
  every bead in ring.beads { not are_within(bead, point, bead_gap) }
}

spec fn seen_from(point: Point, bead: Point) -> Offset {
  Offset { x: bead.x - point.x, y: bead.y - point.y }
}

// Counts 1 if a link passes down through the ray that runs right from the origin, and -1 if up.
spec fn crossing(a: Offset, b: Offset) -> Int {
  opaque

  if a.y <= 0 < b.y and a.x * b.y > a.y * b.x { return 1 }
  if b.y <= 0 < a.y and a.x * b.y < a.y * b.x { -1 } else { 0 }
}

spec fn crossings(ring: Line, point: Point, links: Int) -> Int {
  require 0 <= links < ring.beads.size

  if links == 0 { return 0 }
  crossings(ring, point, links - 1)
    + crossing(seen_from(point, ring.beads[links - 1]), seen_from(point, ring.beads[links]))
}

pub proof fn line_keeps_side(
  ring: Line,
  line: Line,
  ring_motion: Motion,
  motion: Motion,
  pins: [Pin],
) {
  require is_loop_step(ring, ring_motion, pins)
  require follows(motion, line, pins) and is_smooth(line) and is_smooth(motion.line)
  require every bead in line.beads { is_clear_of(ring, bead) }
  require every bead in motion.line.beads { is_clear_of(ring_motion.line, bead) }
  claim keeps_side(ring, line, ring_motion.line, motion.line)

  (new_ring, new_line) = (ring_motion.line, motion.line)
  (start, new_start) = (line.beads[0], new_line.beads[0])
  prove motion.ties[0].is_allowed(line, new_line, pins)
  point_keeps_side(ring, ring_motion, pins, start, new_start)
  prove every i in 0..line.beads.size { winding(ring, line.beads[i]) == winding(ring, start) } by {
    line_is_on_one_side(ring, line, i)
  }

  // The first bead kept its side, and the rest of the line is on that side too.
  prove every i in 0..new_line.beads.size {
    winding(new_ring, new_line.beads[i]) == winding(new_ring, new_start)
  } by {
    line_is_on_one_side(new_ring, new_line, i)
  }
}

// What's left of a line is on the side that the whole of it was.
pub proof fn part_keeps_side(ring: Line, line: Line, rest: Line) {
  require ring.is_closed and is_smooth(ring) and is_smooth(line)
  require every bead in line.beads { is_clear_of(ring, bead) }
  require every bead in rest.beads { line.beads.has(bead) }
  claim keeps_side(ring, line, ring, rest)

  prove every i in 0..line.beads.size {
    winding(ring, line.beads[i]) == winding(ring, line.beads[0])
  } by {
    line_is_on_one_side(ring, line, i)
  }
}

pub proof fn pin_keeps_side(ring: Line, motion: Motion, pins: [Pin], pin: Pin) {
  require is_loop_step(ring, motion, pins) and pins.has(pin)
  claim winding(motion.line, pin.at) == winding(ring, pin.at)

  point_keeps_side(ring, motion, pins, pin.at, pin.at)
}

pub spec fn is_loop_step(ring: Line, motion: Motion, pins: [Pin]) -> Bool {
  ring.is_closed and is_smooth(ring) and is_smooth(motion.line) and follows(motion, ring, pins)
}
