// A stub is a very short link. An old picture may have one, with a tight bend at its end, and the
// floor lets such a bend move only if it opens out. So a stub that's free has to open out as soon
// as it's stirred, and one that's pinned has to keep both its bends just as they are.
import ../rules/line { Line }
import ../rules/pin { Pin }
import ../rules/point { distance_squared }
import ./node { Node, NodeId }

const stub_length = 35.0

fn is_stub(length_squared: F64) -> Bool { length_squared <= stub_length * stub_length }

// The node at the start of each stub.
pub fn find_all(nodes: [Node]) -> List<NodeId> {
  var found = List<NodeId>()
  for id, node in nodes {
    link = nodes[node.next].home.minus(node.home)
    if node.next != id and is_stub(link.dot(link)) { found.push(id) }
  }

  found
}

// Whether either bend of the stub from this node has moved at all, even by too little to wake it.
pub fn is_stirred(nodes: [Node], id: NodeId) -> Bool {
  (previous, next) = (nodes[id].previous, nodes[id].next)
  [previous, id, next, nodes[next].next].any(it => nodes[it].at != nodes[it].home)
}

// Whether a bead is just beyond an end of a pinned stub, so that moving it would change that bend.
// It's inline because every step asks it of every bead.
pub inline fn holds_bead(line: Line, bead: Size, pins: [Pin]) -> Bool {
  is_pinned_stub(line, line.after(bead), pins)
    or is_pinned_stub(line, line.before(line.before(bead)), pins)
}

// Whether a link is next to a pinned stub, so that splitting it would change that bend.
pub fn holds_link(line: Line, link: Size, pins: [Pin]) -> Bool {
  is_pinned_stub(line, line.before(link), pins) or is_pinned_stub(line, line.after(link), pins)
}

fn is_pinned_stub(line: Line, link: Size, pins: [Pin]) -> Bool {
  end = line.after(link)
  end != link
    and is_stub(F64(distance_squared(line.beads[link], line.beads[end])))
    and line.is_pinned_at(link, pins)
    and line.is_pinned_at(end, pins)
}
