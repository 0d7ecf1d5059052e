// Gets a stopped brush going again. It may have to back off and turn, and that may not work. So
// it's all painted on a draft, which takes the floor's place only once the brush is clear.
import ../rules/change { keeps_rules }
import ../rules/floor { Floor, UncheckedFloor }
import ./crowd { Manner }
import ./room { Outcome }
import ./tip { Tip, is_fresh, is_wet, stride, stride_toward, wet_line }
import ./vector { Vector }

// The most of its own line that the brush takes back.
const max_retreat = 300

// The brush is clear once it has turned toward the hand, and got this much nearer to it.
const clearance = 600.0

// That's enough to turn the long way round and get clear. Any more would be a spiral.
const max_strides = 40

// `routes` are those still to try. The first of them is under way, if there's a draft.
pub data Escape {
  hand: Vector,
  // The brush makes for `aim`, and is clear within `range` of it if it's going `way`.
  aim: Vector,
  range: F64,
  way: Vector,
  // The beads that it then leaves off, so as to trail the hand as usual.
  overshoot: Overshoot,
  routes: List<Route>,
  draft: Draft? = none,
}

pub type Overshoot = Int where 0 <= it <= 2

// How many beads the brush takes back, and which way it turns, if not the shorter one.
pub data Route { retreat: Int, side: Side? = none }
pub type Side = left | right

pub data Draft {
  floor: UncheckedFloor,
  strides: Int = 0,
  manner: Manner = :flowing,
  course: Vector? = none,
}

// Whether any draft could take this floor's place. A draft is kept from frame to frame, so it might
// have been made before the floor last changed.
pub spec fn Escape.fits(self, floor: Floor) -> Bool {
  if @draft is some(draft) { is_draft_of(floor, draft.floor) }
}

spec fn is_draft_of(floor: Floor, drafted: UncheckedFloor) -> Bool {
  drafted.is_legal()
    and drafted.lines.size == floor.lines.size
    and keeps_rules(floor, drafted.assumed())
    and is_wet(drafted.assumed())
}

// Plans to follow the hand, staying at least `trailing` behind it.
pub fn Escape.new(floor: Floor, hand: Vector, trailing: F64) -> Escape {
  tip = Tip.of(wet_line(floor))
  (way, distance) = (tip.at.toward(hand), tip.at.distance(hand))
  routes = routes_for(floor, tip, hand)
  if tip.heading() is some(heading) and heading.dot(way) < 0.0 {
    range = max(distance - clearance, max(trailing, stride))
    return Escape { hand, aim: hand, range, way, overshoot: 0, routes }
  }

  // A hand that's ahead may be in the obstruction, which the brush would then only meet again after
  // backing off. So it has to get onto the straight way from where it stopped, and right up to a
  // hand that's near.
  aim = tip.at.plus(way.times(min(distance, clearance)))
  overshoot = ((trailing - aim.distance(hand)) / (2.0 * stride)).round().to_int_clamped(0, 2)
  Escape { hand, aim, range: stride, way, overshoot, routes }
}

// The routes that change the line least come first.
fn routes_for(floor: Floor, tip: Tip, hand: Vector) -> List<Route> {
  most = if tip.must_turn_for(hand) { wet_line(floor).beads_to_spare(max_retreat) } else { 0 }
  var routes = List.filled_by(most + 1, retreat => Route { retreat })

  // After a glancing bump, the obstruction may lie on the inside of the shorter turn.
  way = tip.at.toward(hand)
  if tip.heading() is some(heading) and heading.dot(way) < 0.0 {
    routes.push(Route {
      retreat: most,
      side: if heading.cross(way) < 0.0 { :right } else { :left },
    })
  }

  routes
}

pub fn Escape.has_failed(self) -> Bool { @routes.is_empty() }

// Takes one step on the draft. The outcome is taken, and the floor and the brush's course changed,
// only if that gets the brush clear.
pub fn Escape.advance(edit self, edit floor: Floor, edit course: Vector?) -> Outcome {
  // While a turn is being tried, and if it fails, the old lines hold.
  claim if not result.is_taken { identical(floor, old floor) }
  claim if is_wet(old floor) and (old self).fits(old floor) {
    keeps_rules(old floor, floor)
      and floor.lines.size == old floor.lines.size
      and is_fresh(floor)
      and (result.is_taken or @fits(floor))
  }

  var draft = @draft.take() else Draft { floor: backed_off(floor, @routes[0].retreat).unchecked() }
  var drafted = draft.floor.checked() else panic("a draft is a legal floor")
  goal = @goal(Tip.of(wet_line(drafted), draft.course))
  step = stride_toward(edit drafted, edit draft.course, goal, draft.manner)
  line = wet_line(drafted)
  if step.is_taken and (line.is_closed or @is_clear(Tip.of(line, draft.course))) {
    floor = backed_off(drafted, @overshoot)
    course = draft.course
    return step
  }

  // The draft's line is still open, and the step has kept it out of the pins.
  prove if is_wet(old floor) and (old self).fits(old floor) { is_wet(drafted) }

  (manner, strides) = (step.next_manner(draft.manner), draft.strides + Int(step.is_taken))
  if manner == :stiff or (step.is_taken and strides < max_strides) {
    @draft = Draft { ..draft, floor: drafted.unchecked(), strides, manner }
  } else {
    _ = @routes.remove(0)
  }

  Outcome { ..step, is_taken: false }
}

// Takes back up to this many beads. A loop gives up none, and a pin keeps what it holds.
fn backed_off(floor: Floor, beads: Int) -> Floor {
  require not floor.lines.is_empty()
  spec taken = wet_line(floor).beads.size - wet_line(result).beads.size
  claim never panics
  claim keeps_rules(floor, result) and is_shortened(floor, result)
  claim wet_line(floor).can_spare(taken, max_retreat)

  var shorter = floor
  for done in 0..min(beads, wet_line(floor).beads_to_spare(max_retreat)) {
    invariant wet_line(shorter).beads.size + done == wet_line(floor).beads.size

    if not shorter.shorten() { break }
  }

  shorter
}

// Whether the floor is as it was, but for some beads at the end of its newest line.
spec fn is_shortened(before: Floor, after: Floor) -> Bool {
  wet = before.lines.size - 1
  wet >= 0
    and after.lines.size == before.lines.size
    and (every k in 0..wet { after.lines[k] == before.lines[k] })
    and after.lines[wet].is_closed == before.lines[wet].is_closed
    and after.lines[wet].pushed_from == before.lines[wet].pushed_from
    and after.lines[wet].beads.size <= before.lines[wet].beads.size
    and after.lines[wet].beads == before.lines[wet].beads[..after.lines[wet].beads.size]
}

// Without turning, a brush could get nearer to a hand that's behind it just by backing off.
fn Escape.is_clear(self, tip: Tip) -> Bool {
  tip.at.distance(@aim) <= @range and tip.heading() is some(heading) and heading.dot(@way) > 0.5
}

// To turn the long way round, the brush steers to that side until its aim is there too.
fn Escape.goal(self, tip: Tip) -> Vector {
  (some(side), some(heading)) = (@routes[0].side, tip.heading()) else return @aim
  abeam = Vector(-heading.y, heading.x).times(if side == :right { stride } else { -stride })
  to_aim = @aim.minus(tip.at)
  if to_aim.dot(heading) < 0.0 and to_aim.dot(abeam) < 0.0 { tip.at.plus(abeam) } else { @aim }
}
