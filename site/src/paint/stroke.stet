// One stroke of the brush. The hand leaves a trail, and the brush walks along it in small steps, so
// a fast hand only makes the trail longer.
import ../rules/floor { Floor }
import ../rules/line { Style }
import ./crowd { Manner, Outcome, Push, make_room }
import ./forces { on_floor }
import ./landing { land }
import ./tip { Tip, leash, stride, try_to_close, wet_line }
import ./vector { Vector }

// The brush doesn't aim any nearer to the edge than this, so that it can still turn round there.
const turning_room = 300.0

// Headings that are within this angle of each other are the same way.
const same_way = 0.1

pub table Stage | is_over: Bool {
  landing       | false
  painting      | false
  // The brush is at an obstruction, and goes on only if the hand leads it clear.
  blocked       | false
  lifted        | true
  closed        | true
  stopped       | true
  // There was no room even to put the brush down.
  refused       | true
}

pub data Stroke {
  style: Style,
  trail: List<Vector>,
  // The most steps that one call of `advance` takes.
  pace: Int = Int.max_value(),
  stage: Stage = :landing,
  // How the next try is made. Keeping this lets a second try wait for another frame.
  manner: Manner = :flowing,
  // The headings that have been refused from where the brush is.
  dead_ends: List<Vector> = [],
  is_released: Bool = false,
  is_waiting: Bool = false,
}

pub fn Stroke.new(start: Vector, style: Style) -> Stroke { Stroke { style, trail: [start] } }

pub fn Stroke.lead_to(edit self, hand: Vector) {
  if @is_released { return }
  @trail.push(hand)
  @is_waiting = false
}

pub fn Stroke.release(edit self) {
  @is_released = true
  @is_waiting = false
}

pub fn Stroke.is_busy(self) -> Bool { not @is_waiting and not @stage.is_over }

// Paints until the brush catches up with the hand, or has done about `budget` of work. The stroke's
// line has to be the floor's newest.
pub fn Stroke.advance(edit self, edit floor: Floor, budget: Int) {
  var work = 0
  for _ in 0..@pace {
    if not @is_busy() or work >= budget { return }
    work += if @stage == :landing { @come_down(edit floor) } else { @follow_trail(edit floor) }
  }
}

fn Stroke.come_down(edit self, edit floor: Floor) -> Int {
  outcome = land(edit floor, @trail[0], @style, @manner)
  if @will_retry(outcome) { return outcome.work }
  @stage = if outcome.is_taken { :painting } else { :refused }
  outcome.work
}

fn Stroke.follow_trail(edit self, edit floor: Floor) -> Int {
  goal = @next_goal(floor) else {
    @rest()
    return 0
  }

  outcome = @step_toward(edit floor, goal)
  if @will_retry(outcome) { return outcome.work }
  if outcome.is_taken { @dead_ends.clear() }
  @stage = if not outcome.is_taken {
    :blocked
  } else if wet_line(floor).is_closed {
    :closed
  } else {
    :painting
  }

  if @stage == :blocked { @drop_trail() }
  outcome.work
}

// A hand that's still down may have moved clear while the brush was trying, so its place is kept.
fn Stroke.drop_trail(edit self) {
  has_moved_on = not @is_released and @trail.size > 1
  @trail.remove_range(0, @trail.size - Int(has_moved_on))
}

// Where the lines can't flow out of the way, they get one more try, stiffly.
fn Stroke.will_retry(edit self, outcome: Outcome) -> Bool {
  @manner = if not outcome.is_taken and @manner == :flowing { :stiff } else { :flowing }
  @manner == :stiff
}

fn Stroke.rest(edit self) {
  @is_waiting = true
  if @is_released {
    @stage = if @stage == :blocked { :stopped } else { :lifted }
  }
}

// Drops the part of the trail that the brush has reached, and returns where it should go next.
fn Stroke.next_goal(edit self, floor: Floor) -> Vector? {
  tip = Tip.of(wet_line(floor))
  while @trail.size > 1
      and on_floor(@trail[0], floor.shape, turning_room).distance(tip.at) <= leash {
    _ = @trail.remove(0)
  }

  goal = on_floor(try @trail.first(), floor.shape, turning_room)
  distance = goal.distance(tip.at)

  // Once the hand lifts, the brush runs on to where it was, if that's still ahead.
  is_ahead = tip.heading_for(goal).dot(tip.at.toward(goal)) > 0.95
  if distance > leash or (@is_released and is_ahead and distance > tip.near_enough()) {
    goal
  } else {
    none
  }
}

fn Stroke.step_toward(edit self, edit floor: Floor, goal: Vector) -> Outcome {
  closing = try_to_close(edit floor, goal, @manner)
  if closing.is_taken { return closing }
  tip = Tip.of(wet_line(floor))
  heading = tip.heading_for(goal)
  to = on_floor(tip.at.plus(heading.times(stride)), floor.shape)
  if to.distance(tip.at) < stride / 4.0 { return closing }

  // At the limit a step may just fit at one angle of many, which a trembling hand would find.
  if @dead_ends.any(refused => refused.dot(heading) > same_way.cos()) { return closing }
  outcome = make_room(edit floor, Push {
    growth: if tip.is_half_laid() { :slide(to) } else { :extend(to) },
    manner: @manner,
  })

  if not outcome.is_taken and @manner == :stiff { @dead_ends.push(heading) }
  Outcome { ..outcome, work: closing.work + outcome.work }
}
