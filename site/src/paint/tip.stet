// The wet end of the newest line, and the small steps by which it grows.
import ../rules/change { is_unpinned, keeps_rules }
import ../rules/floor { Floor }
import ../rules/line { Line }
import ./crowd { Manner, Outcome, Push, make_room }
import ./forces { on_floor, turning_room }
import ./mesh { Growth }
import ./vector { Vector }

pub const stride = 40.0
const max_turn = 0.55

// A link that has been turned by more than this no longer shows which way the brush is going.
const max_drag = 0.2

// The brush trails this far behind the hand, which smooths out a tremble. It's more than the radius
// of its tightest turn, so it can't circle a place without reaching it.
pub const leash = 160.0

// A line closes if the hand comes this near its start, once the brush is within `closing_reach`.
pub const closing_ring = 150.0
const closing_reach = 220.0
const closing_beads = 12

// A start is tucked in once the hand is this near, however far behind the brush is. Any later, and
// the brush could meet its own line first and push the start away.
const tucking_reach = 280.0

// The wet end of a line, and the bead before it. `course` is the way that the brush laid that link.
pub data Tip { at: Vector, behind: Vector?, course: Vector? }

pub fn Tip.of(line: Line, course: Vector? = none) -> Tip {
  last = line.beads.size - 1
  Tip {
    at: Vector.of(line.beads[last]),
    behind: if last > 0 { Vector.of(line.beads[last - 1]) } else { none },
    course,
  }
}

// The way that the brush is going, which for a dot is none. A tight band can drag the last link
// round as fast as the brush turns, so then it goes by its course.
pub fn Tip.heading(self) -> Vector? {
  link = (try @behind).toward(@at)
  course = @course else return link
  if course.dot(link) < max_drag.cos() { link.turned_toward(course, max_turn) } else { link }
}

// Whether the brush has further to turn than it can in one stride.
pub fn Tip.must_turn_for(self, goal: Vector) -> Bool {
  @heading() is some(heading) and heading.dot(@at.toward(goal)) < max_turn.cos()
}

pub fn Tip.heading_for(self, goal: Vector) -> Vector {
  heading = @heading() else return @at.toward(goal)
  heading.turned_toward(@at.toward(goal), max_turn)
}

// Each link is laid in two strides.
fn Tip.is_half_laid(self) -> Bool {
  @behind is some(behind) and behind.distance(@at) < 1.5 * stride
}

// A link's course is halfway between the headings of its strides.
fn Tip.course_after(self, next: Vector) -> Vector {
  if @is_half_laid() and @heading() is some(last) {
    Vector(0.0, 0.0).toward(last.plus(next))
  } else {
    next
  }
}

pub fn wet_line(floor: Floor) -> read Line { floor.lines[floor.lines.size - 1] }

// Whether the newest line can still be painted on.
pub spec fn is_wet(floor: Floor) -> Bool {
  is_fresh(floor)
    and floor.lines.last() is some(line)
    and not line.is_closed
    and is_unpinned(line, floor.pins)
}

// Whether the newest line counts as painted at just the length that it has.
pub spec fn is_fresh(floor: Floor) -> Bool {
  floor.lines.last() is some(line) and line.pushed_from is none
}

pub fn can_close(line: Line) -> Bool { not line.is_closed and line.beads.size >= closing_beads }

// Takes one step toward the goal, if room can be made for it.
pub fn stride_toward(
  edit floor: Floor,
  edit course: Vector?,
  goal: Vector,
  manner: Manner,
) -> Outcome {
  claim keeps_rules(old floor, floor) and floor.lines.size == old floor.lines.size
  claim if not result.is_taken { identical(floor, old floor) }
  claim if is_fresh(old floor) { is_fresh(floor) }

  closing = try_to_close(edit floor, goal, manner)
  if closing.is_taken { return closing }
  tip = Tip.of(wet_line(floor), course)
  heading = tip.heading_for(goal)
  to = on_floor(tip.at.plus(heading.times(stride)), floor.shape)
  if to.distance(tip.at) < stride / 4.0 { return closing }
  outcome = make_room(edit floor, Push {
    growth: if tip.is_half_laid() { :slide(to) } else { :extend(to) },
    manner,
  })

  if outcome.is_taken { course = tip.course_after(heading) }
  Outcome { ..outcome, work: closing.work + outcome.work }
}

fn try_to_close(edit floor: Floor, goal: Vector, manner: Manner) -> Outcome {
  growth = closing_step(floor, goal) else return Outcome { is_taken: false, work: 0 }
  make_room(edit floor, Push { growth, manner })
}

// A line may start nearer to the edge than the brush steers. So as the hand comes back there, the
// start is tucked in to meet the brush.
fn closing_step(floor: Floor, goal: Vector) -> Growth? {
  line = wet_line(floor)
  if not can_close(line) { return none }
  (start, tip) = (Vector.of(line.beads[0]), Tip.of(line))
  if tip.is_coming_to(start, goal, closing_reach) { return :close(tip.at.mix(start, 0.34)) }

  berth = on_floor(start, floor.shape, turning_room)
  is_hand_at_edge = on_floor(goal, floor.shape, turning_room + 1.0) != goal
  reach = tip.at.distance(goal) + tucking_reach
  if berth != start and is_hand_at_edge and tip.is_coming_to(berth, goal, reach) {
    :tuck
  } else {
    none
  }
}

// Whether a place is within reach, and the way to the goal passes through the ring round it.
fn Tip.is_coming_to(self, place: Vector, goal: Vector, reach: F64) -> Bool {
  (way, ahead) = (@at.toward(goal), place.minus(@at))
  ahead.length() <= reach and way.dot(ahead) > 0.0 and way.cross(ahead).abs() <= closing_ring
}
