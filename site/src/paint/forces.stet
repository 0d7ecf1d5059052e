// The small corrections that the crowd repeats. Those that return a number say how much they found
// to correct.
import ../rules/floor { Shape }
import ./mesh { least_link }
import ./node { Node, NodeId }
import ./vector { Vector }

// Paint stays this far from the floor's edge.
const margin = 130.0

// The brush doesn't aim any nearer to the edge than this, so that it can still turn round there.
pub const turning_room = 300.0

// A place where no free node may be.
pub data Disc { middle: Vector, radius: F64 }

pub fn on_floor(place: Vector, shape: Shape, inset: F64 = margin) -> Vector {
  Vector(
    place.x.clamp(inset, F64(shape.width) - inset),
    place.y.clamp(inset, F64(shape.height) - inset),
  )
}

pub fn shift_of(node: Node) -> Vector { node.at.minus(node.home) }

fn nudge(edit node: Node, by: Vector) {
  if not node.is_fixed { node.at = node.at.plus(by) }
}

// Lengthens the way from one node to another by `change`. A fixed node leaves it all to the other.
fn spread(edit nodes: List<Node>, one: NodeId, other: NodeId, change: Vector) {
  share = if nodes[one].is_fixed or nodes[other].is_fixed { 1.0 } else { 0.5 }
  nudge(edit nodes[one], change.times(-share))
  nudge(edit nodes[other], change.times(share))
}

pub fn push_apart(edit nodes: List<Node>, one: NodeId, other: NodeId, least: F64) -> F64 {
  between = nodes[other].at.minus(nodes[one].at)
  if between.dot(between) >= least * least { return 0.0 }
  distance = max(between.length(), 1.0)
  spread(edit nodes, one, other, between.times(least / distance - 1.0))
  least - distance
}

// Keeps the link from a node no longer than `most`, and no shorter than the least.
pub fn fit_link(edit nodes: List<Node>, id: NodeId, most: F64) -> F64 {
  next = nodes[id].next
  link = nodes[next].at.minus(nodes[id].at)
  if least_link * least_link <= link.dot(link) <= most * most or next == id { return 0.0 }
  length = max(link.length(), 1.0)
  fitted = length.clamp(least_link, most)
  spread(edit nodes, id, next, link.times(fitted / length - 1.0))
  (length - fitted).abs()
}

// Opens the corner at a node, if the cosine of its turn is under `least_cosine`.
pub fn open_corner(edit nodes: List<Node>, id: NodeId, least_cosine: F64) -> F64 {
  (previous, next) = (nodes[id].previous, nodes[id].next)
  if previous == id or next == id { return 0.0 }
  into = nodes[previous].at.toward(nodes[id].at)
  out = nodes[id].at.toward(nodes[next].at)
  excess = (least_cosine - into.dot(out)) * 20.0
  if excess <= 0.0 { return 0.0 }
  inward = out.minus(into).times(excess)
  nudge(edit nodes[id], inward)
  nudge(edit nodes[previous], inward.times(-0.5))
  nudge(edit nodes[next], inward.times(-0.5))
  excess
}

// Makes a node move like those beside it, so that a push bends a long stretch of line and not one
// bead. The further the node has moved, the more its wrinkles are ironed out too.
pub fn follow_neighbors(edit nodes: List<Node>, id: NodeId) {
  node = nodes[id]
  (previous, next) = (nodes[node.previous], nodes[node.next])
  shift = shift_of(node)
  shared = shift_of(previous).mix(shift_of(next), 0.5)
  var goal = node.home.plus(shared)
  if node.previous != id and node.next != id {
    goal = goal.mix(on_curve(nodes, previous, next), min(shift.length() * 0.03, 0.3))
  }

  nudge(edit nodes[id], goal.minus(node.at).times(0.8))
}

// Where the node between two others would be, on a smooth curve through them and those beyond. The
// outer pair's middle is four times as far inside a bend as the inner pair's, so the curve lies
// outside the inner middle by a third of the gap between the two middles. That's the -0.33.
fn on_curve(nodes: [Node], previous: Node, next: Node) -> Vector {
  (before, after) = (nodes[previous.previous].at, nodes[next.next].at)
  inner = previous.at.mix(next.at, 0.5)
  is_near_end = before == previous.at or after == next.at
  if is_near_end { inner } else { inner.mix(before.mix(after, 0.5), -0.33) }
}

// Keeps a node near its anchor, on the floor, and out of the discs.
pub fn confine(edit node: Node, shape: Shape, discs: [Disc]) -> F64 {
  if node.is_fixed { return 0.0 }
  var at = node.at
  if at.distance(node.anchor) > node.slack {
    at = node.anchor.plus(node.anchor.toward(at).times(node.slack))
  }

  at = off_obstacles(at, shape, discs)
  replace(edit node.at, at).distance(at)
}

pub fn off_obstacles(place: Vector, shape: Shape, discs: [Disc]) -> Vector {
  var at = on_floor(place, shape)
  for disc in discs {
    away = at.minus(disc.middle)
    if away.dot(away) < disc.radius * disc.radius {
      at = disc.middle.plus(disc.middle.toward(at).times(disc.radius))
    }
  }

  at
}
