// One stroke of the brush. The hand leaves a trail, and the brush walks along it in small steps, so
// a fast hand only makes the trail longer.
import ../rules/change { keeps_painted_lengths, keeps_rules }
import ../rules/floor { Floor }
import ../rules/line { Style }
import ./crowd { Manner }
import ./escape { Escape }
import ./forces { on_floor, turning_room }
import ./landing { land }
import ./room { Outcome }
import ./tip { Tip, is_fresh, is_wet, leash, stride, stride_toward, wet_line }
import ./vector { Vector }

// A hand that strays no further than this from a way or a place that's blocked is only trembling.
const tremble = 80.0

// To catch up, a stopped brush tries the hand's earlier places only about this angle apart.
const catch_up_angle = 0.55

pub table Stage | is_over: Bool {
  landing       | false
  painting      | false
  // The brush is at an obstruction, and goes on only if the hand leads it clear.
  blocked       | false
  lifted        | true
  closed        | true
  stopped       | true
  // There was no room even to put the brush down.
  refused       | true
}

pub data Stroke {
  style: Style,
  trail: List<Vector>,
  // The most steps that one call of `advance` takes.
  pace: Int = Int.max_value(),
  stage: Stage = :landing,
  // Where the hand pressed, from the brush's landing until the hand moves away from there.
  press: Vector? = none,
  // How the next try is made. Keeping this lets a second try wait for another frame.
  manner: Manner = :flowing,
  // The way that the brush laid its last link, which may have been dragged since.
  course: Vector? = none,
  // The way that the hand was pushing when the brush stopped. There's none if the brush was still
  // turning toward it, since that way may be clear.
  blocked_way: Vector? = none,
  // The hand's places that the brush has since failed to follow it to.
  dead_ends: List<Vector> = [],
  escape: Escape? = none,
  is_released: Bool = false,
  is_waiting: Bool = false,
}

pub fn Stroke.new(start: Vector, style: Style) -> Stroke { Stroke { style, trail: [start] } }

pub fn Stroke.lead_to(edit self, hand: Vector) {
  if @is_released { return }
  @trail.push(hand)
  @is_waiting = false
}

pub fn Stroke.release(edit self) {
  @is_released = true
  @is_waiting = false
}

pub fn Stroke.is_busy(self) -> Bool { not @is_waiting and not @stage.is_over }

pub fn Stroke.is_new(self) -> Bool { @stage == :landing and @escape is none }
pub fn Stroke.has_landed(self) -> Bool { @stage is not :landing | :refused }

// Whether the stroke can go on, on this floor. Once it has landed, its line has to be the newest.
pub spec fn Stroke.fits(self, floor: Floor) -> Bool {
  match @stage {
    :landing => @is_new()
    :painting => @escape is none and @is_painting_on(floor)
    :blocked => @is_painting_on(floor) and if @escape is some(escape) { escape.fits(floor) }
    :refused => true
    else => is_fresh(floor)
  }
}

spec fn Stroke.is_painting_on(self, floor: Floor) -> Bool {
  is_wet(floor) and floor.lines.last()?.style == @style
}

// What any stretch of a stroke does. It keeps the rules, adds its one line as it lands, and changes
// nothing unless it does land. Every line but its own keeps its painted length.
pub spec fn is_painted(was: Stroke, before: Floor, now: Stroke, after: Floor) -> Bool {
  keeps_rules(before, after)
    and keeps_painted_lengths(before.lines, after.lines, before.lines.size - Int(was.has_landed()))
    and now.fits(after)
    and now.style == was.style
    and (now.has_landed() or (not was.has_landed() and identical(after, before)))
    and after.lines.size - before.lines.size == Int(now.has_landed()) - Int(was.has_landed())
}

// Paints until the brush catches up with the hand, or has done about `budget` of work.
pub fn Stroke.advance(edit self, edit floor: Floor, budget: Int) {
  claim if (old self).fits(old floor) { is_painted(old self, old floor, self, floor) }

  var work = 0
  for _ in 0..@pace {
    // What's true of each move carries over to all of them together.
    invariant if (old self).fits(old floor) { is_painted(old self, old floor, self, floor) }

    if not @is_busy() or work >= budget { return }
    work += @move_once(edit floor)
  }
}

fn Stroke.move_once(edit self, edit floor: Floor) -> Int {
  proved require not @stage.is_over
  claim if (old self).fits(old floor) { is_painted(old self, old floor, self, floor) }

  // As the brush stops, and for as long as it's stopped, the old lines hold.
  claim if @stage is :blocked | :stopped { identical(floor, old floor) }

  match @stage {
    :landing => @come_down(edit floor)
    :blocked => @get_clear(edit floor)
    else => @follow_trail(edit floor)
  }
}

fn Stroke.come_down(edit self, edit floor: Floor) -> Int {
  outcome = land(edit floor, @trail[0], @style, @manner)
  if @will_retry(outcome) { return outcome.work }
  @stage = if outcome.is_taken { :painting } else { :refused }
  @press = @trail[0]
  outcome.work
}

fn Stroke.follow_trail(edit self, edit floor: Floor) -> Int {
  goal = @next_goal(floor) else {
    @rest()
    return 0
  }

  outcome = stride_toward(edit floor, edit @course, goal, @manner)
  if @will_retry(outcome) { return outcome.work }
  @stage = if outcome.is_taken { stage_of(floor) } else { :blocked }
  if @stage == :blocked {
    tip = Tip.of(wet_line(floor))
    @blocked_way = if tip.must_turn_for(goal) { none } else { tip.at.toward(goal) }
    @dead_ends.clear()
  }

  outcome.work
}

fn stage_of(floor: Floor) -> Stage {
  if wet_line(floor).is_closed { :closed } else { :painting }
}

fn Stroke.get_clear(edit self, edit floor: Floor) -> Int {
  proved require @stage == :blocked
  claim if (old self).fits(old floor) { is_painted(old self, old floor, self, floor) }
  claim if @stage is :blocked | :stopped { identical(floor, old floor) }

  var escape = @escape.take() else @next_escape(floor) else {
    @rest()
    return 0
  }

  outcome = escape.advance(edit floor, edit @course)
  if outcome.is_taken {
    @stage = stage_of(floor)
  } else if escape.has_failed() {
    @dead_ends.push(escape.hand)
  } else {
    @escape = escape
  }

  outcome.work
}

// Drops the part of the trail that can't lead a stopped brush anywhere, and plans to follow the
// rest. The hand's latest place is kept, since lifting there may change what the brush can do.
fn Stroke.next_escape(edit self, floor: Floor) -> Escape? {
  claim identical(self, Stroke { ..old self, trail: @trail })
  claim if result is some(escape) { escape.draft is none }

  tip = Tip.of(wet_line(floor)).at
  loop {
    hand = on_floor(@trail[0], floor.shape, turning_room)
    is_latest = @trail.size == 1
    trailing = if is_latest and @is_released { 0.0 } else { leash }
    is_far_enough = hand.distance(tip) > trailing + leash
    spread = if is_latest { tremble } else { catch_up_angle * hand.distance(tip) }
    is_tried = @dead_ends.any(tried => tried.distance(hand) < spread)
    if is_far_enough and not is_tried and not @is_pushing(hand.minus(tip)) {
      return Escape(floor, hand, trailing)
    }

    if is_latest { return none }
    _ = @trail.remove(0)
  }
}

// Whether a hand that's this far from the brush is still on the way that was blocked.
fn Stroke.is_pushing(self, offset: Vector) -> Bool {
  way = @blocked_way else return false
  offset.dot(way) > 0.0 and offset.cross(way).abs() <= tremble
}

fn Stroke.will_retry(edit self, outcome: Outcome) -> Bool {
  @manner = outcome.next_manner(@manner)
  @manner == :stiff
}

fn Stroke.rest(edit self) {
  @is_waiting = true
  if @is_released {
    @stage = if @stage == :blocked { :stopped } else { :lifted }
  }
}

// Drops the part of the trail that the brush has reached, and returns where it should go next.
fn Stroke.next_goal(edit self, floor: Floor) -> Vector? {
  // A tap stays a dot, however far from the hand it had to land.
  if @press is some(press) {
    @trail.remove_range(0, try @trail.find_where(place => place.distance(press) > leash))
    @press = none
  }

  tip = Tip.of(wet_line(floor), @course)
  while @trail.size > 1
      and on_floor(@trail[0], floor.shape, turning_room).distance(tip.at) <= leash {
    _ = @trail.remove(0)
  }

  goal = on_floor(try @trail.first(), floor.shape, turning_room)
  distance = goal.distance(tip.at)

  // Once the hand lifts, the brush runs on to where it was, if that's still ahead.
  is_ahead = tip.heading_for(goal).dot(tip.at.toward(goal)) > 0.95
  if distance > leash or (@is_released and is_ahead and distance > stride / 2.0) {
    goal
  } else {
    none
  }
}
