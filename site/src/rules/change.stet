// What painting may do to a floor, over one step or any number of them. None of it runs.
import ./bend { gains_no_tight_bend, has_no_tight_bend }
import ./enclosure {
  is_clear_of, keeps_side, line_keeps_side, part_keeps_side, pin_keeps_side, winding,
}
import ./floor { Floor }
import ./line { Line }
import ./motion { Motion, agree_under, all_follow }
import ./pin { Pin, is_held }

// Whether the later floor has all of the earlier one's lines, with the pins holding what they held
// and the loops holding what they held. It may have new lines too, but not under a pin. Only the
// newest line, which may be wet, can have another painted length. No line has a new tight bend.
pub spec fn keeps_rules(before: Floor, after: Floor) -> Bool {
  after.shape == before.shape
    and after.pins == before.pins
    and after.lines.size >= before.lines.size
    and (every k in 0..before.lines.size {
      keeps_line(before.lines[k], after.lines[k], before.pins)
    })
    and (every k in before.lines.size..after.lines.size {
      is_unpinned(after.lines[k], before.pins) and has_no_tight_bend(after.lines[k])
    })
    and loops_keep_contents(before.lines, after.lines, before.pins)
    and keeps_painted_lengths(before.lines, after.lines, before.lines.size - 1)
}

// Whether the first `count` lines have the painted lengths that they had.
pub spec fn keeps_painted_lengths(before: [Line], after: [Line], count: Int) -> Bool {
  count <= before.size
    and count <= after.size
    and every k in 0..count { after[k].painted_length() == before[k].painted_length() }
}

spec fn keeps_line(before: Line, after: Line, pins: [Pin]) -> Bool {
  after.style == before.style
    and agree_under(pins, before, after)
    and gains_no_tight_bend(before, after)
}

pub spec fn is_unpinned(line: Line, pins: [Pin]) -> Bool {
  every bead in line.beads { not is_held(pins, bead) }
}

// Every line and every pin is inside just the loops that it was inside before.
spec fn loops_keep_contents(before: [Line], after: [Line], pins: [Pin]) -> Bool {
  after.size >= before.size and every l in 0..before.size {
    if before[l].is_closed { loop_keeps_contents(before, after, pins, l) }
  }
}

spec fn loop_keeps_contents(before: [Line], after: [Line], pins: [Pin], l: Size) -> Bool {
  require l < before.size and after.size >= before.size

  after[l].is_closed
    and (every k in 0..before.size {
      k == l or keeps_side(before[l], before[k], after[l], after[k])
    })
    and every pin in pins { winding(after[l], pin.at) == winding(before[l], pin.at) }
}

pub proof fn stillness_keeps_rules(floor: Floor) {
  about keeps_rules(floor, floor)
  claim keeps_rules(floor, floor)

  parts_keep_contents(floor, floor.lines)
}

// So what's proved of one step is true of a frame, and what's proved of a frame is true of a
// stroke.
pub proof fn rules_carry_over(first: Floor, second: Floor, third: Floor) {
  about keeps_rules(first, second), keeps_rules(second, third)
  claim if keeps_rules(first, second) and keeps_rules(second, third) { keeps_rules(first, third) }

  if not keeps_rules(first, second) or not keeps_rules(second, third) { return }
  (a, b, c, pins) = (first.lines, second.lines, third.lines, first.pins)
  prove every k in 0..a.size { keeps_line(a[k], c[k], pins) }

  prove every l in 0..a.size {
    if a[l].is_closed { loop_keeps_contents(a, c, pins, l) }
  } by {
    prove every k in 0..a.size {
      if k != l { keeps_side(a[l], a[k], c[l], c[k]) }
    } by {
      // Any bead of the line in between will do to compare the two with.
      prove b[k].beads.has(b[k].beads[0])
    }
  }
}

// The loops keep their contents if they stay as they are, and the other lines only lose beads.
pub proof fn parts_keep_contents(floor: Floor, after: [Line]) {
  spec before = floor.lines

  require after.size >= before.size
  require every k in 0..before.size { not before[k].is_closed or after[k] == before[k] }
  require every k in 0..before.size {
    every bead in after[k].beads { before[k].beads.has(bead) }
  }

  claim loops_keep_contents(before, after, floor.pins)

  prove every l in 0..before.size {
    if before[l].is_closed { loop_keeps_contents(before, after, floor.pins, l) }
  } by {
    prove every k in 0..before.size {
      if k != l { keeps_side(before[l], before[k], after[l], after[k]) }
    } by {
      // A line that's clear of the loop lies all on one side of it.
      is_clear_of_other(floor, l, k)
      part_keeps_side(before[l], before[k], after[k])
    }
  }
}

pub proof fn step_keeps_contents(floor: Floor, motions: [Motion], next: Floor) {
  require all_follow(motions, floor.lines, floor.pins)
  require next.lines == motions.map(motion => motion.line)
  claim loops_keep_contents(floor.lines, next.lines, floor.pins)

  (before, after, pins) = (floor.lines, next.lines, floor.pins)
  prove every l in 0..before.size {
    if before[l].is_closed { loop_keeps_contents(before, after, pins, l) }
  } by {
    prove every k in 0..before.size {
      if k != l { keeps_side(before[l], before[k], after[l], after[k]) }
    } by {
      // The line is clear of the loop both before the step and after it.
      is_clear_of_other(floor, l, k)
      is_clear_of_other(next, l, k)
      line_keeps_side(before[l], before[k], motions[l], motions[k], pins)
    }

    prove every pin in pins { winding(after[l], pin.at) == winding(before[l], pin.at) } by {
      pin_keeps_side(before[l], motions[l], pins, pin)
    }
  }
}

proof fn is_clear_of_other(floor: Floor, l: Size, k: Size) {
  require l < floor.lines.size and k < floor.lines.size and k != l
  claim every bead in floor.lines[k].beads { is_clear_of(floor.lines[l], bead) }
}
