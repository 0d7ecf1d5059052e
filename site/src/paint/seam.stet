// Rounds a loop off where it closes. The brush trails inside the hand's curve, so a ring's two ends
// would meet in a point.
import ../rules/floor { Shape }
import ./forces { Disc, confine }
import ./node { Node, NodeId, Run }
import ./vector { Vector }

// This many nodes on each side of the seam are evened out, this many times.
const reach = 10
const rounds = 40

// The five nodes of a corner turn this much more than the loop usually does. Those beside them turn
// by less than this share of that, which tells it from the end of an oval.
const corner_turn = 0.95
const side_share = 0.12

// Returns the nodes that it moved. It stops at a corner, and leaves that as it is.
pub fn round_seam(edit nodes: List<Node>, run: Run, shape: Shape, discs: [Disc]) -> List<NodeId> {
  count = run.end - run.start
  turns = List.filled_by(count, i => turn_at(nodes, run.start + i))
  steps = List.filled_by(min(reach, count / 2), i => i)
  after = steps.find_where(i => is_corner(turns, i)) else steps.size
  before = steps.find_where(i => is_corner(turns, -1 - i)) else steps.size
  seam = List.filled_by(before + after, i => NodeId(run.start + (i - before).floor_mod(count)))
  for _ in 0..rounds {
    for id in seam {
      nodes[id].at = evened(nodes, id)
      _ = confine(edit nodes[id], shape, discs)
    }
  }

  // Relaxing keeps the shape that a line has at home, which would bring the point back.
  for id in seam { nodes[id].home = nodes[id].at }
  seam
}

// Whether the hand drew a corner here, given the turn at each node of the loop.
fn is_corner(turns: [F64], at: Int) -> Bool {
  near = List.filled_by(9, i => turns[(at - 4 + i).floor_mod(turns.size)])
  turn = near[2..7].sum()
  usual = turns.sorted()[turns.size / 2]
  beside = (near[..2] + near[7..]).sum(it => it.abs())
  (turn - 5.0 * usual).abs() > corner_turn and beside < side_share * turn.abs()
}

// Where a node would be midway between its neighbors, and turn as they do. A circle stays as it is,
// however small.
fn evened(nodes: [Node], id: NodeId) -> Vector {
  (previous, next) = (nodes[id].previous, nodes[id].next)
  turn = (turn_at(nodes, previous) + turn_at(nodes, id) + turn_at(nodes, next)) / 3.0
  half = nodes[next].at.minus(nodes[previous].at).times(0.5)
  nodes[previous].at.plus(half).plus(Vector(half.y, -half.x).times((turn / 2.0).tan()))
}

fn turn_at(nodes: [Node], id: NodeId) -> F64 {
  node = nodes[id]
  (into, out) = (node.at.minus(nodes[node.previous].at), nodes[node.next].at.minus(node.at))
  into.cross(out).atan2(into.dot(out))
}
