// Carries a push through a band of any thickness, in one pass. Relaxing alone can't, since the
// rounds that it needs grow with the square of the number of lines.
//
// Every node that's in the way goes in the same direction, as far as the one behind it less the
// room between them. So the band keeps its spacing, and the push ends where there's room for it.
import ./forces { Disc }
import ./mesh { Mesh, spacing }
import ./nearby { Nearby }
import ./node { NodeId }
import ./vector { Vector }

// A node takes the next one on its line along, less this much. With the smaller fade, a push goes
// round the whole of a loop, which then slides.
const bending_fade = 4.0
pub const sliding_fade = 0.25

// Something that's driven through the lines, and keeps them `radius` from its middle.
pub data Ram { from: Vector, heading: Vector, distance: F64, radius: F64 = spacing }

// How far a node has to go along the ram's heading, and how many lines deep in the band it is.
pub data Shove { id: NodeId, distance: F64, depth: Int }

// The longest shoves are passed on first, so each node passes on just one.
type Search { longest: List<F64>, waiting: Heap<Shove> = Heap() }

// The brush's stride in this step.
pub fn Ram.at_tip(mesh: Mesh) -> Ram {
  tip = mesh.nodes[mesh.nodes.size - 1]
  Ram {
    from: tip.anchor,
    heading: tip.anchor.toward(tip.at),
    distance: tip.anchor.distance(tip.at),
  }
}

// The part of the brush's stride that's square to the lines that it meets. The rest slips along
// them, and would only drag them with it.
pub fn Ram.squared_up(self, mesh: Mesh, nearby: Nearby) -> Ram {
  var total = Vector(0.0, 0.0)
  @visit_path(nearby, id => {
    node = mesh.nodes[id]
    (way, overrun) = (@from.toward(node.home), @overrun(node.home, @radius))
    if overrun > 0.0 and not node.is_tip() {
      total = total.plus(way.times(overrun * way.dot(@heading)))
    }
  })

  if total.length() == 0.0 { return self }
  heading = total.times(1.0 / total.length())
  Ram { ..self, heading, distance: @distance * heading.dot(@heading) }
}

// Clears a wedge, with a ram from its middle toward each node that's in it.
pub fn Ram.out_of(wedge: Disc, mesh: Mesh) -> List<Ram> {
  mesh.nodes.filter_map(node => {
    (heading, radius) = (wedge.middle.toward(node.home), wedge.middle.distance(node.home))
    ram = Ram { from: wedge.middle, heading, distance: wedge.radius - radius, radius }
    if ram.distance > 0.0 { ram } else { none }
  })
}

// Lists the nodes that are in the ram's way. A fixed one is listed, but passes nothing on.
pub fn Ram.shoves(self, mesh: Mesh, nearby: Nearby, loop_fade: F64 = bending_fade) -> List<Shove> {
  var search = Search { longest: List.filled(mesh.nodes.size, 0.0) }, shoves = List<Shove>()
  @visit_path(nearby, id => {
    search.offer(Shove { id, distance: @overrun(mesh.nodes[id].home, @radius), depth: 1 })
  })

  while search.waiting.pop(is_longer) is some(shove) {
    if shove.distance < search.longest[shove.id] { continue }
    shoves.push(shove)
    node = mesh.nodes[shove.id]
    if node.is_fixed { continue }
    fade = if mesh.runs[node.line].is_closed { loop_fade } else { bending_fade }
    for id in [node.previous, node.next] {
      search.offer(Shove { ..shove, id, distance: shove.distance - fade })
    }

    ram = Ram { from: node.home, heading: @heading, distance: shove.distance }
    ram.visit_path(nearby, id => {
      if search.longest[id] < shove.distance and mesh.gap_between(shove.id, id) is some(gap) {
        distance = ram.overrun(mesh.nodes[id].home, gap)
        search.offer(Shove { id, distance, depth: shove.depth + 1 })
      }
    })
  }

  shoves
}

fn Ram.visit_path(self, nearby: Nearby, visitor: fn(NodeId)) {
  half = @distance / 2.0
  nearby.visit(@from.plus(@heading.times(half)), @radius + half, visitor)
}

// How much further the ram goes, once it has come within `gap` of a place that's ahead of it.
fn Ram.overrun(self, place: Vector, gap: F64) -> F64 {
  between = place.minus(@from)
  (along, across) = (between.dot(@heading), between.cross(@heading))
  if along <= 0.0 or across.abs() >= gap { return 0.0 }
  @distance - max(along - (gap * gap - across * across).sqrt(), 0.0)
}

fn Search.offer(edit self, shove: Shove) {
  if shove.distance <= @longest[shove.id] { return }
  @longest[shove.id] = shove.distance
  @waiting.push(shove, is_longer)
}

fn is_longer(one: Shove, other: Shove) -> Bool { one.distance > other.distance }
