// How a line may move in one step. Each part of it goes only a little way, so it can't jump over
// anything.
import ./line { Line }
import ./pin { Pin, is_held }
import ./point { Point, are_within }

pub const max_shift = 79

// Says that the old line's bead `from` became the new line's bead `to`. A bead has two ties where
// the line gained or lost one.
pub data Tie { from: Size, to: Size }

// A line's new shape, with ties that show how it got there.
pub data Motion { line: Line, ties: List<Tie> }

pub fn Tie.leads_to(self, next: Tie) -> Bool {
  @from <= next.from <= @from + 1 and @to <= next.to <= @to + 1
}

pub fn may_move(from: Point, to: Point, pins: [Pin]) -> Bool {
  from == to
    or (are_within(from, to, max_shift) and not is_held(pins, from) and not is_held(pins, to))
}

pub fn Tie.is_allowed(self, before: Line, after: Line, pins: [Pin]) -> Bool {
  @from < before.beads.size
    and @to < after.beads.size
    and may_move(before.beads[@from], after.beads[@to], pins)
}

// Whether the link between two ties stays as it is, if a pin holds either of its ends.
pub fn Motion.respects_link(self, one: Tie, other: Tie, before: Line, pins: [Pin]) -> Bool {
  (some(start), some(end)) =
    (before.beads.get(one.from), before.beads.get(other.from)) else return false

  (@line.beads.get(one.to) == start and @line.beads.get(other.to) == end)
    or not (is_held(pins, start) or is_held(pins, end))
}

// The same for the link that closes a loop.
pub fn Motion.respects_closing_link(self, before: Line, pins: [Pin]) -> Bool {
  last = @ties.last() else return false
  not @line.is_closed or @respects_link(last, @ties[0], before, pins)
}

// Whether the ties begin at both lines' first beads, and end at their last ones.
pub fn Motion.spans(self, before: Line) -> Bool {
  last = @ties.last() else return false
  @ties[0] == Tie { from: 0, to: 0 }
    and last.from + 1 == before.beads.size
    and last.to + 1 == @line.beads.size
}

// A loop never opens. An open line may close, but not if a pin holds either end.
pub fn Motion.keeps_kind(self, before: Line, pins: [Pin]) -> Bool {
  if @line.style != before.style { return false }
  @line.is_closed == before.is_closed or (@line.is_closed and has_loose_ends(before, pins))
}

// Only a line's own stroke may change its painted length, and only until another has pushed it.
pub fn Motion.keeps_record(self, before: Line, is_wet: Bool) -> Bool {
  if is_wet { return @line.pushed_from == before.pushed_from }
  @line == before or @line.measure_painted() == before.measure_painted()
}

pub fn has_loose_ends(line: Line, pins: [Pin]) -> Bool {
  end = line.beads.last() else return false
  not line.is_closed and not is_held(pins, line.beads[0]) and not is_held(pins, end)
}

pub spec fn follows(motion: Motion, before: Line, pins: [Pin]) -> Bool {
  ties = motion.ties
  motion.spans(before)
    and motion.keeps_kind(before, pins)
    and (every t in 0..ties.size { ties[t].is_allowed(before, motion.line, pins) })
    and (every t in 1..ties.size { ties[t - 1].leads_to(ties[t]) })
    and (every t in 1..ties.size { motion.respects_link(ties[t - 1], ties[t], before, pins) })
    and motion.respects_closing_link(before, pins)
}

pub spec fn all_follow(motions: [Motion], lines: [Line], pins: [Pin]) -> Bool {
  motions.size == lines.size and every k in 0..lines.size { follows(motions[k], lines[k], pins) }
}

pub fn check_follows(motion: Motion, before: Line, pins: [Pin]) -> Bool {
  claim result == follows(motion, before, pins)

  for t, tie in motion.ties {
    if not tie.is_allowed(before, motion.line, pins) { return false }
    if t > 0 and not motion.ties[t - 1].leads_to(tie) { return false }
    if t > 0 and not motion.respects_link(motion.ties[t - 1], tie, before, pins) { return false }
  }

  motion.spans(before)
    and motion.keeps_kind(before, pins)
    and motion.respects_closing_link(before, pins)
}

// Whether two lines have just the same beads under the pins, and the same links to those.
pub spec fn agree_under(pins: [Pin], before: Line, after: Line) -> Bool {
  is_part_under(pins, before, after) and is_part_under(pins, after, before)
}

// Whether all that the pins hold of one line is in the other too.
spec fn is_part_under(pins: [Pin], one: Line, other: Line) -> Bool {
  (every bead in one.beads {
    if is_held(pins, bead) { other.beads.has(bead) }
  }) and every i in 0..one.beads.size { shares_link(pins, one, i, other) }
}

// Whether the other line has the link from this bead too, if a pin holds either of its ends.
spec fn shares_link(pins: [Pin], one: Line, i: Size, other: Line) -> Bool {
  require i < one.beads.size

  (start, end) = (one.beads[i], one.beads[one.after(i)])
  start == end or not (is_held(pins, start) or is_held(pins, end)) or has_link(other, start, end)
}

spec fn has_link(line: Line, start: Point, end: Point) -> Bool {
  any i in 0..line.beads.size { line.beads[i] == start and line.beads[line.after(i)] == end }
}

pub proof fn pins_hold(motion: Motion, before: Line, pins: [Pin]) {
  require follows(motion, before, pins)
  claim agree_under(pins, before, motion.line)

  last = motion.ties.size - 1
  pins_hold_up_to(motion, before, pins, last)
  links_hold_up_to(motion, before, pins, last)
}

proof fn pins_hold_up_to(motion: Motion, before: Line, pins: [Pin], t: Size) {
  require follows(motion, before, pins) and t < motion.ties.size
  claim every i in 0..motion.ties[t].from + 1 {
    if is_held(pins, before.beads[i]) { motion.line.beads.has(before.beads[i]) }
  }

  claim every j in 0..motion.ties[t].to + 1 {
    if is_held(pins, motion.line.beads[j]) { before.beads.has(motion.line.beads[j]) }
  }

  if t > 0 { pins_hold_up_to(motion, before, pins, t - 1) }
}

// If a pin holds either end of a link, both its ties join a bead to itself, so they span the same
// link.
proof fn links_hold_up_to(motion: Motion, before: Line, pins: [Pin], t: Size) {
  require follows(motion, before, pins) and t < motion.ties.size
  claim every i in 0..motion.ties[t].from { shares_link(pins, before, i, motion.line) }
  claim every j in 0..motion.ties[t].to { shares_link(pins, motion.line, j, before) }

  if t == 0 { return }
  links_hold_up_to(motion, before, pins, t - 1)
}
