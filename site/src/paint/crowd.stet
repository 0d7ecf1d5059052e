// The nodes of one step, which relax until they're clear of each other, the pins and the edge.
//
// Nodes sleep until something reaches them. That keeps a step cheap, and leaves the rest of the
// floor exactly as it was.
import ../rules/floor { Floor, Shape }
import ../rules/motion { Motion }
import ./forces { Disc, shift_of }
import ./mesh { Mesh, least_spacing, spacing, tight_spacing }
import ./nearby { Nearby }
import ./node { NodeId, Run }
import ./rope { Rope, firm_share, tight_share }
import ./stub
import ./vector { Vector }

// Nodes that begin a step further apart than this are taken not to meet in it.
const contact_range = 236.0

// A node that has moved by less than this doesn't wake others.
pub const stir = 1.2
const momentum = 0.6
const loop_firmness = 0.4

// A line's shortfall is shared among its nodes, so it counts for less than an overlap does.
const rope_strain = 0.2

// The crowd relaxes toward these limits, until no correction is over `tolerance`.
table Phase | gap: F64 | link: F64 | cosine: F64 | tolerance: F64 | min_rounds: Int
    | max_rounds: Int | length_share: F64 {
  flow   | spacing       | 114.0 | 0.7 | 7.0 | 10 | 40 | firm_share
  settle | tight_spacing | 115.0 | 0.3 | 2.0 | 1  | 30 | tight_share
  // Stiff lines may be at the least spacing, which leaves less room for error.
  yield  | tight_spacing | 115.0 | 0.3 | 0.5 | 1  | 30 | tight_share
}

// Lines that flow spread out and smooth themselves, which in a tight band can take more room than
// one step has. Stiff lines only get out of the way.
pub type Manner = flowing | stiff

data Contact { one: NodeId, other: NodeId, most_gap: F64 }
data Mover { id: NodeId, was_at: Vector }

// A push moves some of the nodes and wakes them, and may add a disc, before the crowd relaxes.
pub type Crowd {
  pub mesh: Mesh,
  pub readonly nearby: Nearby,
  pub readonly shape: Shape,
  pub discs: List<Disc>,
  // False while a thick band's loops are up against a pin or the edge.
  pub do_loops_slide: Bool = true,
  pub work: Int,
  ropes: List<Rope>,
  stubs: List<NodeId>,
  manner: Manner,
  is_awake: List<Bool>,
  movers: List<Mover> = [],
  contacts: List<Contact> = [],
}

pub fn Crowd.new(floor: Floor, take mesh: Mesh, manner: Manner) -> Crowd {
  count = mesh.nodes.size
  Crowd {
    nearby: Nearby(mesh.nodes),
    ropes: Rope.all(floor, mesh),
    stubs: stub.find_all(mesh.nodes),
    mesh,
    shape: floor.shape,
    discs: floor.pins.map(pin => Disc { middle: Vector.of(pin.at), radius: F64(pin.reach) + 2.0 }),
    manner,
    is_awake: List.filled(count, false),
    work: 500 + 2 * count,
  }
}

pub fn Crowd.motions(self, floor: Floor) -> List<Motion> { @mesh.motions(floor, @is_awake) }

pub fn Crowd.nodes_within(self, place: Vector, radius: F64) -> List<NodeId> {
  var found = List<NodeId>()
  @nearby.visit(place, radius, id => {
    if @mesh.nodes[id].home.distance(place) < radius { found.push(id) }
  })

  found
}

// A pair is listed by whichever of the two wakes first.
pub fn Crowd.wake(edit self, id: NodeId) {
  if @is_awake[id] { return }
  @is_awake[id] = true
  home = @mesh.nodes[id].home
  @movers.push(Mover { id, was_at: @mesh.nodes[id].at })
  for other in @nodes_within(home, contact_range) {
    if @is_awake[other] { continue }
    var most_gap = @mesh.gap_between(id, other) else continue

    // Stiff lines that were crushed together before this step stay that close.
    if @manner == :stiff {
      most_gap = home.distance(@mesh.nodes[other].home).clamp(least_spacing, most_gap)
    }

    @contacts.push(Contact { one: id, other, most_gap })
  }
}

pub fn Crowd.relax(edit self) {
  match @manner {
    :flowing => for phase in [Phase.flow, :settle] { @relax_in(phase) }
    :stiff => @relax_in(:yield)
  }
}

fn Crowd.relax_in(edit self, phase: Phase) {
  for round in 1..=phase.max_rounds {
    if phase == :flow { @glide() }
    strain = max(max(@keep_lengths(phase), @shape_lines(phase)), max(@separate(phase), @confine()))
    @wake_stubs()
    @work += @movers.size
    if round >= phase.min_rounds and strain < phase.tolerance { return }
  }
}

// Momentum carries a push through a thick band of lines in far fewer rounds.
fn Crowd.glide(edit self) {
  for edit mover in @movers {
    edit node = @mesh.nodes[mover.id]
    node.at = node.at.mix(replace(edit mover.was_at, node.at), -momentum)
  }

  for mover in @movers { forces.follow_neighbors(edit @mesh.nodes, mover.id) }
  if not @do_loops_slide { return }
  for index in 0..@mesh.runs.size {
    if @mesh.runs[index].is_closed { @slide_loop(copy @mesh.runs[index]) }
  }
}

// Shares a push round the whole of a loop, so that it slides as well as dents.
fn Crowd.slide_loop(edit self, run: Run) {
  var total = Vector(0.0, 0.0)
  for node in @mesh.nodes[run.start..run.end] { total = total.plus(shift_of(node)) }
  drift = total.times(1.0 / F64(run.end - run.start))
  if drift.length() <= stir / 4.0 or @mesh.nodes[run.start..run.end].any(node => node.is_fixed) {
    return
  }

  for id in run.start..run.end {
    @wake(id)
    edit node = @mesh.nodes[id]
    node.at = node.at.mix(node.home.plus(drift), loop_firmness)
  }
}

fn Crowd.keep_lengths(edit self, phase: Phase) -> F64 {
  var strain = 0.0
  for index in 0..@ropes.size {
    edit rope = @ropes[index]
    if not @is_awake[rope.run.start..rope.run.end].has(true) { continue }
    shortfall = rope.shortfall(@mesh.nodes, phase.length_share)
    if shortfall <= 0.0 { continue }
    if rope.swells.is_empty() { rope.plan(@mesh.nodes, @is_awake, @shape, @discs) }
    rope.grow(edit @mesh.nodes, phase.length_share)
    for id in rope.swells.map(swell => swell.id) { @wake(id) }
    strain = max(strain, shortfall * rope_strain)
  }

  strain
}

fn Crowd.wake_stubs(edit self) {
  for index in 0..@stubs.size {
    if stub.is_stirred(@mesh.nodes, @stubs[index]) { @wake(@stubs[index]) }
  }
}

fn Crowd.shape_lines(edit self, phase: Phase) -> F64 {
  var strain = 0.0
  for index in 0..@movers.size {
    id = @movers[index].id
    (previous, next) = (@mesh.nodes[id].previous, @mesh.nodes[id].next)
    if shift_of(@mesh.nodes[id]).length() > stir or @mesh.nodes[id].is_new {
      @wake(previous)
      @wake(next)
    }

    strain = max(strain, forces.fit_link(edit @mesh.nodes, id, phase.link))
    strain = max(strain, forces.open_corner(edit @mesh.nodes, id, phase.cosine))
  }

  strain
}

fn Crowd.separate(edit self, phase: Phase) -> F64 {
  // Waking a node adds contacts, which this same round goes on to.
  var strain = 0.0, index = 0
  while index < @contacts.size {
    Contact { one, other, most_gap } = copy @contacts[index]
    overlap = forces.push_apart(edit @mesh.nodes, one, other, min(phase.gap, most_gap))
    if overlap > 0.0 and not @is_awake[other] and shift_of(@mesh.nodes[other]).length() > stir {
      @wake(other)
    }

    strain = max(strain, overlap)
    index += 1
  }

  strain
}

fn Crowd.confine(edit self) -> F64 {
  var strain = 0.0
  for mover in @movers {
    strain = max(strain, forces.confine(edit @mesh.nodes[mover.id], @shape, @discs))
  }

  strain
}
