// Seen from a point, each link of a moving loop sweeps out a patch with four corners. That patch is
// too small to surround the point, so the crossings of its sides cancel. Adding up the patches all
// the way round leaves just the old loop and the new one.
part of enclosure

// Distance as a taxi drives it, which keeps the argument linear.
spec fn blocks(a: Offset, b: Offset) -> Int { (a.x - b.x).abs() + (a.y - b.y).abs() }

spec fn is_far(a: Offset) -> Bool { a.x.abs() + a.y.abs() > bead_gap }

spec fn is_short(a: Offset, b: Offset, most: Int) -> Bool {
  (a.x - b.x).abs() <= most and (a.y - b.y).abs() <= most and blocks(a, b) <= 2 * bead_gap
}

proof fn bound_blocks(a: Point, b: Point) {
  spec gap = seen_from(b, a)
  claim are_within(a, b, bead_gap) or is_far(gap)
  claim if are_within(a, b, max_link) { max(gap.x.abs(), gap.y.abs()) <= max_link }
  claim if are_within(a, b, max_shift) {
    max(gap.x.abs(), gap.y.abs()) <= max_shift and not is_far(gap)
  }

  // A taxi's way is never shorter than the straight one.
  (x, y) = (gap.x.abs(), gap.y.abs())
  prove x * x + y * y == distance_squared(a, b)
  prove is_far(gap) or (x * x <= x * bead_gap and y * y <= y * bead_gap)
}

// A short side that's far from the origin crosses the axis on the side where both its ends are.
proof fn short_crossing(a: Offset, b: Offset) {
  require is_far(a) and is_far(b) and blocks(a, b) <= 2 * bead_gap
  claim (a.y > 0) == (b.y > 0) or (a.x > 0) == (b.x > 0)
  claim crossing(a, b)
    == if a.x <= 0 or (a.y > 0) == (b.y > 0) { 0 } else if b.y > 0 { 1 } else { -1 }
}

spec fn cancels(a: Offset, b: Offset, new_a: Offset, new_b: Offset) -> Bool {
  crossing(a, b) + crossing(b, new_b) == crossing(a, new_a) + crossing(new_a, new_b)
}

proof fn small_patch_cancels(a: Offset, b: Offset, new_a: Offset, new_b: Offset) {
  require is_far(a) and is_far(b) and is_far(new_a) and is_far(new_b)
  require is_short(a, b, max_link) and is_short(new_a, new_b, max_link)
  require is_short(a, new_a, 2 * max_shift) and is_short(b, new_b, 2 * max_shift)
  claim cancels(a, b, new_a, new_b)

  short_crossing(a, b)          // The old link.
  short_crossing(new_a, new_b)  // The new link.
  short_crossing(a, new_a)      // One end's path.
  short_crossing(b, new_b)      // The other end's path.
}

// A link, and the point that it's seen from.
spec data Sight { from: Point, a: Point, b: Point }

spec fn is_open_sight(sight: Sight) -> Bool {
  are_within(sight.a, sight.b, max_link)
    and not are_within(sight.a, sight.from, bead_gap)
    and not are_within(sight.b, sight.from, bead_gap)
}

spec fn sights_cancel(one: Sight, next: Sight) -> Bool {
  cancels(
    seen_from(one.from, one.a),
    seen_from(one.from, one.b),
    seen_from(next.from, next.a),
    seen_from(next.from, next.b),
  )
}

// Either everything shifts a little, or the link is still while the point goes along a link.
proof fn close_sights_cancel(one: Sight, next: Sight) {
  require is_open_sight(one) and is_open_sight(next)
  require (are_within(one.from, next.from, max_shift)
      and are_within(one.a, next.a, max_shift)
      and are_within(one.b, next.b, max_shift))
    or (are_within(one.from, next.from, max_link) and one.a == next.a and one.b == next.b)
  claim sights_cancel(one, next)

  bound_blocks(one.a, one.from)
  bound_blocks(one.b, one.from)
  bound_blocks(one.a, one.b)
  bound_blocks(next.a, next.from)
  bound_blocks(next.b, next.from)
  bound_blocks(next.a, next.b)
  bound_blocks(one.from, next.from)
  bound_blocks(one.a, next.a)
  bound_blocks(one.b, next.b)
  small_patch_cancels(
    seen_from(one.from, one.a),
    seen_from(one.from, one.b),
    seen_from(next.from, next.a),
    seen_from(next.from, next.b),
  )
}

proof fn line_is_on_one_side(ring: Line, line: Line, i: Size) {
  require ring.is_closed and is_smooth(ring) and is_smooth(line) and i < line.beads.size
  require every bead in line.beads { is_clear_of(ring, bead) }
  claim winding(ring, line.beads[i]) == winding(ring, line.beads[0])

  if i == 0 { return }
  line_is_on_one_side(ring, line, i - 1)
  (point, next, last) = (line.beads[i - 1], line.beads[i], ring.beads.size - 1)
  sum_along_link(ring, point, next, last)
  sight = Sight { from: point, a: ring.beads[last], b: ring.beads[0] }
  close_sights_cancel(sight, Sight { ..sight, from: next })
}

proof fn sum_along_link(ring: Line, point: Point, next: Point, i: Size) {
  require is_smooth(ring) and i < ring.beads.size and are_within(point, next, max_link)
  require is_clear_of(ring, point) and is_clear_of(ring, next)
  claim crossings(ring, point, i)
      + crossing(seen_from(point, ring.beads[i]), seen_from(next, ring.beads[i]))
    == crossings(ring, next, i)
      + crossing(seen_from(point, ring.beads[0]), seen_from(next, ring.beads[0]))

  if i == 0 { return }
  sum_along_link(ring, point, next, i - 1)
  sight = Sight { from: point, a: ring.beads[i - 1], b: ring.beads[i] }
  close_sights_cancel(sight, Sight { ..sight, from: next })
}

// A point is safe from a moving loop if it keeps its distance, or if it's the middle of a pin.
spec fn is_safe(ring: Line, motion: Motion, pins: [Pin], point: Point, moved: Point) -> Bool {
  (is_clear_of(ring, point)
      and is_clear_of(motion.line, moved)
      and are_within(point, moved, max_shift))
    or (point == moved and any pin in pins { pin.at == point })
}

proof fn point_keeps_side(ring: Line, motion: Motion, pins: [Pin], point: Point, moved: Point) {
  require is_loop_step(ring, motion, pins) and is_safe(ring, motion, pins, point, moved)
  claim winding(motion.line, moved) == winding(ring, point)

  last = motion.ties.size - 1
  sum_along_ties(ring, motion, pins, point, moved, last)
  prove ring.flows_at(motion.ties[last].from) and motion.line.flows_at(motion.ties[last].to)
  ties_cancel(ring, motion, pins, point, moved, motion.ties[last], motion.ties[0])
}

proof fn sum_along_ties(
  ring: Line,
  motion: Motion,
  pins: [Pin],
  point: Point,
  moved: Point,
  t: Size,
) {
  require is_loop_step(ring, motion, pins) and is_safe(ring, motion, pins, point, moved)
  require t < motion.ties.size

  spec tie = motion.ties[t]
  claim crossings(ring, point, tie.from) + crossing(
    seen_from(point, ring.beads[tie.from]),
    seen_from(moved, motion.line.beads[tie.to]),
  )
    == crossings(motion.line, moved, tie.to)
      + crossing(seen_from(point, ring.beads[0]), seen_from(moved, motion.line.beads[0]))

  if t == 0 { return }
  sum_along_ties(ring, motion, pins, point, moved, t - 1)
  previous = motion.ties[t - 1]
  prove previous.leads_to(motion.ties[t])
  ties_cancel(ring, motion, pins, point, moved, previous, motion.ties[t])
}

proof fn ties_cancel(
  ring: Line,
  motion: Motion,
  pins: [Pin],
  point: Point,
  moved: Point,
  tie: Tie,
  next: Tie,
) {
  require is_safe(ring, motion, pins, point, moved)
  require tie.is_allowed(ring, motion.line, pins) and next.is_allowed(ring, motion.line, pins)

  spec before = Sight { from: point, a: ring.beads[tie.from], b: ring.beads[next.from] }
  spec after = Sight { from: moved, a: motion.line.beads[tie.to], b: motion.line.beads[next.to] }

  require are_within(before.a, before.b, max_link) and are_within(after.a, after.b, max_link)

  claim sights_cancel(before, after)

  if is_open_sight(before) and is_open_sight(after) {
    close_sights_cancel(before, after)
  } else if pins.first_where(pin => pin.at == point) is some(pin) {
    // A link that's near the middle of a pin is wholly under it, and so hasn't moved.
    holds_near_link(pin, before)
    holds_near_link(pin, after)
  }
}

proof fn holds_near_link(pin: Pin, sight: Sight) {
  require sight.from == pin.at and are_within(sight.a, sight.b, max_link)
  claim is_open_sight(sight) or (pin.holds(sight.a) and pin.holds(sight.b))

  holds_far_end(pin, sight.a, sight.b)
  holds_far_end(pin, sight.b, sight.a)
}

proof fn holds_far_end(pin: Pin, near: Point, far: Point) {
  require are_within(near, far, max_link)
  claim if are_within(near, pin.at, bead_gap) { pin.holds(near) and pin.holds(far) }

  // This square gives the triangle inequality for sides of these two lengths.
  x = max_link * (near.x - pin.at.x) - bead_gap * (far.x - near.x)
  y = max_link * (near.y - pin.at.y) - bead_gap * (far.y - near.y)
  prove x * x + y * y >= 0
}
