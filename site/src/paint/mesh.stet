// A working copy of the floor's beads, in one list, for the physics to move. Making it is also when
// a stretched line gains beads, and a squeezed one loses them.
import ../rules/floor { Floor }
import ../rules/line { Line, min_loop_beads }
import ../rules/motion { Motion, Tie, max_shift }
import ../rules/pin { Pin, is_held }
import ../rules/point { Point }
import ../rules/spacing as gap_rule
import ./node { Node, NodeId, Run }
import ./stub
import ./vector { Vector }

// How far apart lines like to lie, and how close they settle under pressure. Both are more than the
// rules ask, so that they're springy.
pub const spacing = 166.0
pub const tight_spacing = 146.0

// What the rules ask, with some to spare for rounding.
pub const least_spacing = F64(gap_rule.bead_gap) + 2.0

// No link is squeezed below this. With the turns that the crowd allows, that keeps every bend
// round.
pub const least_link = 38.0

// A link that's longer than this is split in two.
const long_link = 108.0

// Where three links in a row add up to less than this, the middle one is dropped.
const short_run = 174.0

// `wet` is the line that the brush is painting in this step, if any.
pub data Mesh { nodes: List<Node> = [], runs: List<Run> = [], wet: Size? }

// What the brush does to an end of the newest line in one step.
pub type Growth = rest | slide(to: Vector) | extend(to: Vector) | tuck | close(by_way_of: Vector)

pub fn Mesh.of(floor: Floor, growth: Growth, may_respace: fn(Point) -> Bool) -> Mesh {
  var mesh = Mesh { wet: if growth == :rest { none } else { floor.lines.size - 1 } }
  for index, line in floor.lines {
    var nodes = nodes_of(line, floor.pins, may_respace)
    is_wet = mesh.wet == index
    if is_wet { grow(edit nodes, growth) }
    mesh.add_run(nodes, line.is_closed or (is_wet and growth is :close(_)))
  }

  mesh
}

fn Mesh.add_run(edit self, nodes: [Node], is_closed: Bool) {
  (start, end) = (@nodes.size, @nodes.size + nodes.size)
  for i, node in nodes {
    id = start + i
    previous = if id > start { id - 1 } else if is_closed { end - 1 } else { id }
    next = if id + 1 < end { id + 1 } else if is_closed { start } else { id }
    @nodes.push(Node { ..node, line: @runs.size, previous, next })
  }

  @runs.push(Run { start, end, is_closed })
}

fn grow(edit nodes: List<Node>, growth: Growth) {
  tip = nodes[nodes.size - 1]
  match growth {
    :rest | :tuck => return
    :slide(to) => nodes[nodes.size - 1] = Node { ..tip.placed(to), is_fixed: true }
    :extend(to) => nodes.push(Node { ..tip.placed(to), is_fixed: true })
    :close(by_way_of) => nodes.push(tip.placed(by_way_of))
  }
}

fn node_from(line: Line, first: Size, last: Size) -> Node {
  (one, other) = (Vector.of(line.beads[first]), Vector.of(line.beads[last]))
  at = one.mix(other, 0.5)

  // One unit is kept back for rounding.
  slack = F64(max_shift) - 1.0 - at.distance(one)
  Node { at, home: at, first, last, anchor: at, slack, is_new: first != last }
}

fn nodes_of(line: Line, pins: [Pin], may_respace: fn(Point) -> Bool) -> List<Node> {
  var nodes = List<Node>(), i = 0
  while i < line.beads.size {
    should_respace = may_respace(line.beads[i])
    is_after_change = nodes.last()?.is_new else false
    if should_respace and not is_after_change and should_merge(line, i, pins) {
      nodes.push(node_from(line, i, i + 1))
      i += 2
      continue
    }

    node = node_from(line, i, i)
    nodes.push(Node { ..node, is_fixed: must_stay(line, i, pins) })
    if should_respace and should_split(line, i, pins) { nodes.push(node.placed(middle(line, i))) }
    i += 1
  }

  nodes
}

fn should_split(line: Line, link: Size, pins: [Pin]) -> Bool {
  length(line, link) > long_link
    and is_free(line, link, pins)
    and not stub.holds_link(line, link, pins)
}

fn should_merge(line: Line, link: Size, pins: [Pin]) -> Bool {
  if link == 0 or link + 3 >= line.beads.size or line.beads.size <= min_loop_beads + 3 {
    return false
  }

  length(line, link) < short_run / 3.0
    and length(line, link - 1) + length(line, link) + length(line, link + 1) < short_run
    and is_free(line, link, pins)
    and not must_stay(line, link, pins)
    and not must_stay(line, link + 1, pins)
}

fn must_stay(line: Line, bead: Size, pins: [Pin]) -> Bool {
  if pins.is_empty() { return false }
  line.is_pinned_at(bead, pins) or stub.holds_bead(line, bead, pins)
}

fn is_free(line: Line, link: Size, pins: [Pin]) -> Bool {
  places = [line.beads[link], middle(line, link).rounded(), line.beads[line.after(link)]]
  not places.any(place => is_held(pins, place))
}

fn length(line: Line, link: Size) -> F64 {
  Vector.of(line.beads[link]).distance(Vector.of(line.beads[line.after(link)]))
}

fn middle(line: Line, link: Size) -> Vector {
  Vector.of(line.beads[link]).mix(Vector.of(line.beads[line.after(link)]), 0.5)
}

// How far apart two nodes like to lie, or none if they're neighbors on a line.
pub fn Mesh.gap_between(self, one: NodeId, other: NodeId) -> F64? {
  match @links_between(one, other) {
    some(0..=2) => none
    // At the full spacing, these would push each other along the line, and it would grow.
    some(3) => tight_spacing
    else => spacing
  }
}

// How many links apart two nodes are, or none if they're on different lines.
fn Mesh.links_between(self, one: NodeId, other: NodeId) -> Int? {
  if @nodes[one].line != @nodes[other].line { return none }
  run = @runs[@nodes[one].line]
  links = (one - other).abs()
  if run.is_closed { min(links, run.end - run.start - links) } else { links }
}

// Turns the nodes back into lines, for the floor to check. A split or a merge whose node never woke
// is undone, so what the push didn't reach keeps the beads that it had.
pub fn Mesh.motions(self, floor: Floor, is_awake: [Bool]) -> List<Motion> {
  List.filled_by(@runs.size, index => {
    (run, before) = (@runs[index], floor.lines[index])
    var motion = Motion { line: Line { ..before, beads: [], is_closed: run.is_closed }, ties: [] }

    for id in run.start..run.end {
      node = @nodes[id]
      if is_awake[id] or not node.is_new {
        add_bead(edit motion, node.at.rounded(), node.first, node.last)
      } else if node.first != node.last {
        for bead in node.first..=node.last { add_bead(edit motion, before.beads[bead], bead, bead) }
      }
    }

    if motion.line.beads != before.beads and @wet != index {
      motion.line.pushed_from = before.measure_painted()
    }

    motion
  })
}

// Adds a bead that comes from the old ones from `first` to `last`.
fn add_bead(edit motion: Motion, at: Point, first: Size, last: Size) {
  for from in first..=last { motion.ties.push(Tie { from, to: motion.line.beads.size }) }
  motion.line.beads.push(at)
}
