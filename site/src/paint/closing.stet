// When a line closes into a loop. It may start nearer to the edge than the brush steers, and then
// its start is tucked in to meet the brush as the hand comes back.
import ../rules/floor { Shape }
import ../rules/line { Line }
import ./forces { on_floor, turning_room }
import ./mesh { Growth }
import ./node { Node, NodeId, Run }
import ./vector { Vector }

// A line closes if the hand comes this near its start, once the brush is within `closing_reach`.
pub const closing_ring = 150.0
const closing_reach = 220.0
const closing_beads = 12

// The bead that closes a loop comes from the tip, and goes this share of the way to the start. At
// the full reach that's 75, which is just under the 79 that the floor lets a bead go in one step.
const closing_share = 0.34

// A start is tucked in once the hand is this near, however far behind the brush is. Any later, and
// the brush could meet its own line first and push the start away.
const tucking_reach = 280.0

// How far it's tucked in one step.
const tucking_step = 40.0

pub fn can_close(line: Line) -> Bool { not line.is_closed and line.beads.size >= closing_beads }

// What the wet line does to close, if the brush is coming back to its start on the way to the goal.
pub fn closing_step(line: Line, shape: Shape, goal: Vector) -> Growth? {
  if not can_close(line) { return none }
  (start, tip) = (Vector.of(line.beads[0]), Vector.of(line.beads[line.beads.size - 1]))
  if is_on_way(start, tip, goal, closing_reach) { return :close(tip.mix(start, closing_share)) }
  if should_tuck(start, tip, goal, shape) { :tuck } else { none }
}

// Whether a place is within reach of the tip, and the way to the goal passes through its ring.
fn is_on_way(place: Vector, tip: Vector, goal: Vector, reach: F64) -> Bool {
  (way, ahead) = (tip.toward(goal), place.minus(tip))
  ahead.length() <= reach and way.dot(ahead) > 0.0 and way.cross(ahead).abs() <= closing_ring
}

// The nearest place that the brush steers to.
fn berth_of(place: Vector, shape: Shape) -> Vector { on_floor(place, shape, turning_room) }

fn should_tuck(start: Vector, tip: Vector, goal: Vector, shape: Shape) -> Bool {
  // The goal has been brought in to `turning_room` already, so a hand that's nearer to the edge
  // shows only as a goal that's exactly on that limit. One unit more finds it.
  is_hand_at_edge = on_floor(goal, shape, turning_room + 1.0) != goal
  berth = berth_of(start, shape)
  berth != start
    and is_hand_at_edge
    and is_on_way(berth, tip, goal, tip.distance(goal) + tucking_reach)
}

// Draws the wet line in, from its start to where it first gets as far in as the brush steers, and
// returns the nodes that moved. Both its ends are fixed, so that relaxing can't move them.
pub fn tuck_in(edit nodes: List<Node>, run: Run, shape: Shape) -> List<NodeId> {
  for end in [run.start, run.end - 1] { nodes[end].is_fixed = true }

  var moved = List<NodeId>()
  for id in run.start..run.end - 1 {
    (home, berth) = (nodes[id].home, berth_of(nodes[id].home, shape))
    if berth == home { break }
    nodes[id].at = home.mix(berth, min(tucking_step / home.distance(berth), 1.0))
    moved.push(id)
  }

  moved
}
