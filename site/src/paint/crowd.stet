// Works out how the lines give way in one step. It only proposes, and the floor decides, so a
// mistake here can stop the brush but can't break a rule.
//
// Nodes sleep until something reaches them. That keeps a step cheap, and leaves the rest of the
// picture exactly as it was.
import ../rules/change { keeps_painted_lengths, keeps_rules }
import ../rules/floor { Floor, Shape }
import ./closing
import ./forces { Disc, shift_of }
import ./mesh { Growth, Mesh, least_spacing, spacing, tight_spacing }
import ./nearby { Nearby }
import ./node { NodeId, Run }
import ./rope { Rope, firm_share, tight_share }
import ./seam { round_seam }
import ./shove { Ram, Shove, sliding_fade }
import ./stub
import ./vector { Vector }

// Nodes that begin a step further apart than this are taken not to meet in it.
const contact_range = 236.0

// How far ahead of the brush the lines begin to bend, and how hard they're pushed at its tip.
const wave_range = 520.0
const wave_push = 26.0

// A node that has moved by less than this doesn't wake others.
const stir = 1.2
const momentum = 0.6
const loop_firmness = 0.4

// A line's shortfall is shared among its nodes, so it counts for less than an overlap does.
const rope_strain = 0.2

// Relaxing carries a push smoothly through this many lines. A thicker band is shoved first.
const thin_band = 4

// The crowd relaxes toward these limits, until no correction is over `tolerance`.
table Phase | gap: F64 | link: F64 | cosine: F64 | tolerance: F64 | min_rounds: Int
    | max_rounds: Int | length_share: F64 {
  flow   | spacing       | 114.0 | 0.7 | 7.0 | 10 | 40 | firm_share
  settle | tight_spacing | 115.0 | 0.3 | 2.0 | 1  | 30 | tight_share
  // Stiff lines may be at the least spacing, which leaves less room for error.
  yield  | tight_spacing | 115.0 | 0.3 | 0.5 | 1  | 30 | tight_share
}

// Lines that flow spread out and smooth themselves, which in a tight band can take more room than
// one step has. Stiff lines only get out of the way.
pub type Manner = flowing | stiff

// Where the lines can't flow out of the way, they get one more try, stiffly.
pub fn Manner.after(self, outcome: Outcome) -> Manner {
  if not outcome.is_taken and self == :flowing { :stiff } else { :flowing }
}

// What the brush does in one step. A wedge clears a space for it to come down in.
pub data Push { growth: Growth = :rest, wedge: Disc? = none, manner: Manner = :flowing }

// `work` counts roughly the nodes that were visited, so that a caller can keep to a frame's time.
pub data Outcome { is_taken: Bool, work: Int }

data Contact { one: NodeId, other: NodeId, most_gap: F64 }
data Mover { id: NodeId, was_at: Vector }

type Crowd {
  mesh: Mesh,
  nearby: Nearby,
  ropes: List<Rope>,
  stubs: List<NodeId>,
  shape: Shape,
  discs: List<Disc>,
  manner: Manner,
  is_awake: List<Bool>,
  movers: List<Mover> = [],
  contacts: List<Contact> = [],
  // False while a thick band's loops are up against a pin or the edge.
  do_loops_slide: Bool = true,
  work: Int = 0,
}

// Takes one step, if room can be made for it. Otherwise the floor is left as it was.
pub fn make_room(edit floor: Floor, push: Push) -> Outcome {
  claim keeps_rules(old floor, floor) and floor.lines.size == old floor.lines.size
  claim if not result.is_taken { identical(floor, old floor) }
  claim if push.growth == :rest {
    keeps_painted_lengths(old floor.lines, floor.lines, floor.lines.size)
  } else {
    floor.lines.last()?.pushed_from == (old floor).lines.last()?.pushed_from
  }

  var work = 0

  for respacing in push.manner.respacings() {
    var crowd = Crowd(floor, push, mesh_for(floor, push, respacing))
    match push.manner {
      :flowing => for phase in [Phase.flow, :settle] { crowd.relax(phase) }
      :stiff => crowd.relax(:yield)
    }

    work += crowd.work
    if floor.step(crowd.mesh.motions(floor, crowd.is_awake), is_painting: push.growth != :rest) {
      return Outcome { is_taken: true, work }
    }
  }

  Outcome { is_taken: false, work }
}

// In any tight spot that the push reaches, respacing may be the only thing that doesn't fit. But
// the lines in the brush's way can't stretch without it, so they're the last to give it up.
type Respacing = everywhere | in_the_way | nowhere

fn Manner.respacings(self) -> [Respacing; 2] {
  if self == :flowing { [:everywhere, :in_the_way] } else { [:in_the_way, :nowhere] }
}

fn mesh_for(floor: Floor, push: Push, respacing: Respacing) -> Mesh {
  mesh = Mesh.of(floor, push.growth, _ => respacing == :everywhere)
  if respacing != :in_the_way { return mesh }
  nearby = Nearby(mesh.nodes)
  shoves = push.rams(mesh).flat_map(ram => ram.shoves(mesh, nearby))
  beads = Set.of(shoves.map(shove => mesh.nodes[shove.id].home.rounded()))
  Mesh.of(floor, push.growth, bead => beads.has(bead))
}

fn Push.rams(self, mesh: Mesh) -> List<Ram> {
  if @growth is :slide(_) | :extend(_) { return [Ram.at_tip(mesh)] }
  wedge = @wedge else return []
  Ram.out_of(wedge, mesh)
}

fn Crowd.new(floor: Floor, push: Push, take mesh: Mesh) -> Crowd {
  count = mesh.nodes.size
  var crowd = Crowd {
    nearby: Nearby(mesh.nodes),
    ropes: Rope.all(floor, mesh),
    stubs: stub.find_all(mesh.nodes),
    mesh,
    shape: floor.shape,
    discs: floor.pins.map(pin => Disc { middle: Vector.of(pin.at), radius: F64(pin.reach) + 2.0 }),
    manner: push.manner,
    is_awake: List.filled(count, false),
    work: 500 + 2 * count,
  }

  // The brush's own node is the last.
  if push.growth != :rest { crowd.wake(count - 1) }
  if push.growth == :tuck { crowd.tuck_in() }
  if push.growth is :close(_) { crowd.close_loop() }
  if push.wedge is some(wedge) { crowd.drive_wedge(wedge) }
  if push.manner == :stiff {
    for ram in push.rams(crowd.mesh) {
      crowd.carry_out(ram.shoves(crowd.mesh, crowd.nearby), ram.heading)
    }
  } else if push.growth is :slide(_) | :extend(_) {
    crowd.send_wave()
    crowd.shove_thick_band()
  }

  crowd
}

fn Crowd.nodes_within(self, place: Vector, radius: F64) -> List<NodeId> {
  var found = List<NodeId>()
  @nearby.visit(place, radius, id => {
    if @mesh.nodes[id].home.distance(place) < radius { found.push(id) }
  })

  found
}

fn Crowd.close_loop(edit self) {
  run = copy @mesh.runs[@mesh.runs.size - 1]
  for id in round_seam(edit @mesh.nodes, run, @shape, @discs) { @wake(id) }
}

fn Crowd.tuck_in(edit self) {
  run = copy @mesh.runs[@mesh.runs.size - 1]
  for id in closing.tuck_in(edit @mesh.nodes, run, @shape) { @wake(id) }
}

fn Crowd.drive_wedge(edit self, wedge: Disc) {
  @discs.push(wedge)
  for id in @nodes_within(wedge.middle, wedge.radius) { @wake(id) }
}

// Like a boat's bow wave, this moves the older lines that are ahead of the brush before it's there.
fn Crowd.send_wave(edit self) {
  tip = copy @mesh.nodes[@mesh.nodes.size - 1]
  heading = tip.anchor.toward(tip.at)
  for id in @nodes_within(tip.at, wave_range) {
    edit node = @mesh.nodes[id]
    away = tip.at.toward(node.home)
    ahead = away.dot(heading)
    if node.line == tip.line or node.is_fixed or ahead <= 0.0 { continue }
    closeness = (wave_range - node.home.distance(tip.at)) / (wave_range - spacing)
    node.at = node.at.plus(away.times(wave_push * ahead * ahead * closeness))
    @wake(id)
  }
}

// Loops that would slide into a pin or the edge bend instead, or they'd be crushed against it.
fn Crowd.shove_thick_band(edit self) {
  ram = Ram.at_tip(@mesh).squared_up(@mesh, @nearby)
  var shoves = ram.shoves(@mesh, @nearby)
  if shoves.all(shove => shove.depth <= thin_band) { return }
  if shoves.any(shove => @mesh.runs[@mesh.nodes[shove.id].line].is_closed) {
    sliding = ram.shoves(@mesh, @nearby, loop_fade: sliding_fade)
    @do_loops_slide = not sliding.any(shove => @is_obstructed(shove, ram.heading))
    if @do_loops_slide { shoves = sliding }
  }

  @carry_out(shoves, ram.heading)
}

fn Crowd.is_obstructed(self, shove: Shove, heading: Vector) -> Bool {
  node = @mesh.nodes[shove.id]
  to = node.home.plus(heading.times(shove.distance))
  must_stay = node.is_fixed and not node.is_tip()
  must_stay or forces.off_obstacles(to, @shape, @discs).distance(to) > stir
}

// A node may have gone part of the way already, on the wave.
fn Crowd.carry_out(edit self, shoves: [Shove], heading: Vector) {
  for shove in shoves {
    edit node = @mesh.nodes[shove.id]
    if node.is_fixed { continue }
    node.at = node.at.plus(heading.times(max(shove.distance - shift_of(node).dot(heading), 0.0)))
    @wake(shove.id)
  }

  @work += 4 * shoves.size
}

// A pair is listed by whichever of the two wakes first.
fn Crowd.wake(edit self, id: NodeId) {
  if @is_awake[id] { return }
  @is_awake[id] = true
  home = @mesh.nodes[id].home
  @movers.push(Mover { id, was_at: @mesh.nodes[id].at })
  for other in @nodes_within(home, contact_range) {
    if @is_awake[other] { continue }
    var most_gap = @mesh.gap_between(id, other) else continue

    // Stiff lines that were crushed together before this step stay that close.
    if @manner == :stiff {
      most_gap = home.distance(@mesh.nodes[other].home).clamp(least_spacing, most_gap)
    }

    @contacts.push(Contact { one: id, other, most_gap })
  }
}

fn Crowd.relax(edit self, phase: Phase) {
  for round in 1..=phase.max_rounds {
    if phase == :flow { @glide() }
    strain = max(max(@keep_lengths(phase), @shape_lines(phase)), max(@separate(phase), @confine()))
    @wake_stubs()
    @work += @movers.size
    if round >= phase.min_rounds and strain < phase.tolerance { return }
  }
}

// Momentum carries a push through a thick band of lines in far fewer rounds.
fn Crowd.glide(edit self) {
  for edit mover in @movers {
    edit node = @mesh.nodes[mover.id]
    node.at = node.at.mix(replace(edit mover.was_at, node.at), -momentum)
  }

  for mover in @movers { forces.follow_neighbors(edit @mesh.nodes, mover.id) }
  if not @do_loops_slide { return }
  for index in 0..@mesh.runs.size {
    if @mesh.runs[index].is_closed { @slide_loop(copy @mesh.runs[index]) }
  }
}

// Shares a push round the whole of a loop, so that it slides as well as dents.
fn Crowd.slide_loop(edit self, run: Run) {
  var total = Vector(0.0, 0.0)
  for node in @mesh.nodes[run.start..run.end] { total = total.plus(shift_of(node)) }
  drift = total.times(1.0 / F64(run.end - run.start))
  if drift.length() <= stir / 4.0 or @mesh.nodes[run.start..run.end].any(node => node.is_fixed) {
    return
  }

  for id in run.start..run.end {
    @wake(id)
    edit node = @mesh.nodes[id]
    node.at = node.at.mix(node.home.plus(drift), loop_firmness)
  }
}

fn Crowd.keep_lengths(edit self, phase: Phase) -> F64 {
  var strain = 0.0
  for index in 0..@ropes.size {
    edit rope = @ropes[index]
    if not @is_awake[rope.run.start..rope.run.end].has(true) { continue }
    shortfall = rope.shortfall(@mesh.nodes, phase.length_share)
    if shortfall <= 0.0 { continue }
    if rope.swells.is_empty() { rope.plan(@mesh.nodes, @is_awake, @shape, @discs) }
    rope.grow(edit @mesh.nodes, phase.length_share)
    for id in rope.swells.map(swell => swell.id) { @wake(id) }
    strain = max(strain, shortfall * rope_strain)
  }

  strain
}

fn Crowd.wake_stubs(edit self) {
  for index in 0..@stubs.size {
    if stub.is_stirred(@mesh.nodes, @stubs[index]) { @wake(@stubs[index]) }
  }
}

fn Crowd.shape_lines(edit self, phase: Phase) -> F64 {
  var strain = 0.0
  for index in 0..@movers.size {
    id = @movers[index].id
    (previous, next) = (@mesh.nodes[id].previous, @mesh.nodes[id].next)
    if shift_of(@mesh.nodes[id]).length() > stir or @mesh.nodes[id].is_new {
      @wake(previous)
      @wake(next)
    }

    strain = max(strain, forces.fit_link(edit @mesh.nodes, id, phase.link))
    strain = max(strain, forces.open_corner(edit @mesh.nodes, id, phase.cosine))
  }

  strain
}

fn Crowd.separate(edit self, phase: Phase) -> F64 {
  // Waking a node adds contacts, which this same round goes on to.
  var strain = 0.0, index = 0
  while index < @contacts.size {
    Contact { one, other, most_gap } = copy @contacts[index]
    overlap = forces.push_apart(edit @mesh.nodes, one, other, min(phase.gap, most_gap))
    if overlap > 0.0 and not @is_awake[other] and shift_of(@mesh.nodes[other]).length() > stir {
      @wake(other)
    }

    strain = max(strain, overlap)
    index += 1
  }

  strain
}

fn Crowd.confine(edit self) -> F64 {
  var strain = 0.0
  for mover in @movers {
    strain = max(strain, forces.confine(edit @mesh.nodes[mover.id], @shape, @discs))
  }

  strain
}
