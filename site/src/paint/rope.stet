// A line that's getting too short makes up elsewhere what a push takes from it. Its ends run on and
// its bends swell, so it slides or folds into whatever room there is.
import ../rules/floor { Floor, Shape }
import ./forces { Disc, off_obstacles, open_corner, shift_of }
import ./mesh { Mesh }
import ./node { Node, NodeId, Run }
import ./vector { Vector }

// The share of its painted length at which a line begins to resist, and how short it gets under
// pressure. Both are more than the half that the rules ask, so that it's springy.
pub const firm_share = 0.62
pub const tight_share = 0.53

// A line that has this much to lose before it resists won't get there in one step.
const step_loss = 200.0

// A line that has been squeezed gets this much back in each step that stirs it.
const recovery = 4.0

// An end veers as it runs on, or a straight line that's pushed squarely would never bend. It looks
// to each side for a pin or the edge that's near, or that it touches.
const veer = 0.4
const veer_range = 300.0
const touch_range = 20.0

// Each blur shares a node's move with its neighbors. Without them, wrinkles would swell fastest.
const blurs = 16

// No node goes further than this in one round.
const max_move = 20.0

// Which way a node goes as its line grows, and how fast. The fastest has a way of length 1.
pub data Swell { id: NodeId, way: Vector }

// `length` is what the line had when the step began. The swells are planned once it falls short.
pub data Rope { run: Run, painted: F64, length: F64, swells: List<Swell> = [] }

// The lines that this step could leave too short.
pub fn Rope.all(floor: Floor, mesh: Mesh) -> List<Rope> {
  var ropes = List<Rope>()
  for index, run in mesh.runs {
    if mesh.wet == index or run.end - run.start == 1 { continue }
    length = length_of(run, mesh.nodes)
    painted = floor.lines[index].pushed_from.map(from => F64(from)) else length
    if length < firm_share * painted + step_loss { ropes.push(Rope { run, painted, length }) }
  }

  ropes
}

fn length_of(run: Run, nodes: [Node]) -> F64 {
  nodes[run.start..run.end].sum(node => node.at.distance(nodes[node.next].at))
}

// How much the line has to grow, to keep this share of its painted length.
pub fn Rope.shortfall(self, nodes: [Node], share: F64) -> F64 {
  min(share * @painted, @length) + recovery - length_of(@run, nodes)
}

// Only the parts that have been stirred will grow, so a push doesn't get past a pin.
pub fn Rope.plan(edit self, nodes: [Node], is_awake: [Bool], shape: Shape, discs: [Disc]) {
  (start, is_loose) = (@run.start, loose_nodes(@run, nodes, is_awake))
  if not is_loose.has(true) { return }
  var ways = List.filled_by(is_loose.size, i => outward(nodes, start + i))
  if not @run.is_closed {
    for i in [0, ways.size - 1] { ways[i] = veered(nodes[start + i], ways[i], shape, discs) }
  }

  // A dash gets fewer, or its two ends' ways would cancel out, and it would drift and never grow.
  // Blurs spread a way over about as many nodes as the square root of their number. So with the
  // square of the nodes that lie between the ends, each end's way stops short of the other.
  for _ in 0..min(blurs, (ways.size - 2) * (ways.size - 2)) {
    ways = List.filled_by(ways.size, i => {
      (previous, next) = (nodes[start + i].previous - start, nodes[start + i].next - start)
      if is_loose[i] {
        ways[previous].mix(ways[next], 0.5).mix(ways[i], 0.5)
      } else {
        Vector(0.0, 0.0)
      }
    })
  }

  fastest = ways.map(way => way.length()).max() else return
  for i, way in ways {
    if is_loose[i] and fastest > 0.0 {
      @swells.push(Swell { id: start + i, way: way.times(1.0 / fastest) })
    }
  }
}

pub fn Rope.grow(self, edit nodes: List<Node>, share: F64) {
  // Easing every corner keeps the line from zigzagging. It shortens it too, so it comes first.
  for swell in @swells { _ = open_corner(edit nodes, swell.id, 1.0) }
  gain = @swells.sum(swell => swell.way.dot(outward(nodes, swell.id)))
  if gain <= 0.0 { return }
  move = (@shortfall(nodes, share) / gain).clamp(0.0, max_move)
  for Swell { id, way } in @swells { nodes[id].at = nodes[id].at.plus(way.times(move)) }
}

// The way to move a node that lengthens its line most, and by how much for each unit.
fn outward(nodes: [Node], id: NodeId) -> Vector {
  var total = Vector(0.0, 0.0)
  for other in [nodes[id].previous, nodes[id].next] {
    if other != id { total = total.plus(nodes[other].at.toward(nodes[id].at)) }
  }

  total
}

// Turns an end's way toward the side that has more room, or else the one that it's slipping to. One
// that's up against a pin or the edge only steps away. If it ran on, it could wedge itself between
// that and the brush.
fn veered(end: Node, way: Vector, shape: Shape, discs: [Disc]) -> Vector {
  left = Vector(-way.y, way.x)
  on_left = depth_in(end.at.plus(left.times(veer_range)), shape, discs)
  on_right = depth_in(end.at.minus(left.times(veer_range)), shape, discs)
  is_left = if on_left == on_right { shift_of(end).dot(left) >= 0.0 } else { on_left < on_right }
  side = if is_left { left } else { left.times(-1.0) }
  is_walled = depth_in(end.at.minus(side.times(touch_range)), shape, discs) > 0.0
  if is_walled { side.times(veer) } else { way.plus(side.times(veer)) }
}

// How far a place is inside a pin, or beyond the edge.
fn depth_in(place: Vector, shape: Shape, discs: [Disc]) -> F64 {
  off_obstacles(place, shape, discs).distance(place)
}

// Which nodes can be got to along the line from one that's awake, without passing a pin.
fn loose_nodes(run: Run, nodes: [Node], is_awake: [Bool]) -> List<Bool> {
  var is_loose = List.filled(run.end - run.start, false)
  var waiting = List.filled_by(is_loose.size, i => run.start + i).filter(id => is_awake[id])
  while waiting.pop() is some(id) {
    if nodes[id].is_fixed or is_loose[id - run.start] { continue }
    is_loose[id - run.start] = true
    waiting.extend([nodes[id].previous, nodes[id].next])
  }

  is_loose
}
