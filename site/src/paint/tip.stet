// The wet end of the newest line, and the small steps by which it grows.
import ../rules/change { is_unpinned, keeps_rules }
import ../rules/floor { Floor }
import ../rules/line { Line }
import ./closing { closing_step }
import ./crowd { Manner }
import ./forces { on_floor }
import ./push { Push }
import ./room { Outcome, make_room }
import ./vector { Vector }

pub const stride = 40.0
const max_turn = 0.55

// A link that has been turned by more than this no longer shows which way the brush is going.
const max_drag = 0.2

// The brush trails this far behind the hand, which smooths out a tremble. It's more than the radius
// of its tightest turn, so it can't circle a place without reaching it.
pub const leash = 160.0

// The wet end of a line, and the bead before it. `course` is the way that the brush laid that link.
pub data Tip { at: Vector, behind: Vector?, course: Vector? }

pub fn Tip.of(line: Line, course: Vector? = none) -> Tip {
  last = line.beads.size - 1
  Tip {
    at: Vector.of(line.beads[last]),
    behind: if last > 0 { Vector.of(line.beads[last - 1]) } else { none },
    course,
  }
}

// The way that the brush is going, which for a dot is none. A tight band can drag the last link
// round as fast as the brush turns, so then it goes by its course.
pub fn Tip.heading(self) -> Vector? {
  link = (try @behind).toward(@at)
  course = @course else return link
  if course.dot(link) < max_drag.cos() { link.turned_toward(course, max_turn) } else { link }
}

// Whether the brush has further to turn than it can in one stride.
pub fn Tip.must_turn_for(self, goal: Vector) -> Bool {
  @heading() is some(heading) and heading.dot(@at.toward(goal)) < max_turn.cos()
}

pub fn Tip.heading_for(self, goal: Vector) -> Vector {
  heading = @heading() else return @at.toward(goal)
  heading.turned_toward(@at.toward(goal), max_turn)
}

// Each link is laid in two strides.
fn Tip.is_half_laid(self) -> Bool {
  @behind is some(behind) and behind.distance(@at) < 1.5 * stride
}

// A link's course is halfway between the headings of its strides.
fn Tip.course_after(self, next: Vector) -> Vector {
  if @is_half_laid() and @heading() is some(last) {
    Vector(0.0, 0.0).toward(last.plus(next))
  } else {
    next
  }
}

pub fn wet_line(floor: Floor) -> read Line { floor.lines[floor.lines.size - 1] }

// Whether the newest line can still be painted on.
pub spec fn is_wet(floor: Floor) -> Bool {
  is_fresh(floor)
    and floor.lines.last() is some(line)
    and not line.is_closed
    and is_unpinned(line, floor.pins)
}

// Whether the newest line counts as painted at just the length that it has.
pub spec fn is_fresh(floor: Floor) -> Bool {
  floor.lines.last() is some(line) and line.pushed_from is none
}

// Takes one step toward the goal, if room can be made for it.
pub fn stride_toward(
  edit floor: Floor,
  edit course: Vector?,
  goal: Vector,
  manner: Manner,
) -> Outcome {
  claim keeps_rules(old floor, floor) and floor.lines.size == old floor.lines.size
  claim if not result.is_taken { identical(floor, old floor) }
  claim if is_fresh(old floor) { is_fresh(floor) }

  closing = try_to_close(edit floor, goal, manner)
  if closing.is_taken { return closing }
  tip = Tip.of(wet_line(floor), course)
  heading = tip.heading_for(goal)
  to = on_floor(tip.at.plus(heading.times(stride)), floor.shape)
  if to.distance(tip.at) < stride / 4.0 { return closing }
  outcome = make_room(edit floor, Push {
    growth: if tip.is_half_laid() { :slide(to) } else { :extend(to) },
    manner,
  })

  if outcome.is_taken { course = tip.course_after(heading) }
  Outcome { ..outcome, work: closing.work + outcome.work }
}

fn try_to_close(edit floor: Floor, goal: Vector, manner: Manner) -> Outcome {
  growth = closing_step(wet_line(floor), floor.shape, goal)
    else return Outcome { is_taken: false, work: 0 }
  make_room(edit floor, Push { growth, manner })
}
