// What the brush does in one step, and how that first sets the crowd moving.
import ./closing { tuck_in }
import ./crowd { Crowd, Manner, stir }
import ./forces { Disc, shift_of }
import ./mesh { Growth, Mesh, spacing }
import ./seam { round_seam }
import ./shove { Ram, Shove, sliding_fade }
import ./vector { Vector }

// How far ahead of the brush the lines begin to bend, and how hard they're pushed at its tip.
const wave_range = 520.0
const wave_push = 26.0

// Relaxing carries a push smoothly through this many lines. A thicker band is shoved first.
const thin_band = 4

// A wedge clears a space for the brush to come down in.
pub data Push { growth: Growth = :rest, wedge: Disc? = none, manner: Manner = :flowing }

// Moves and wakes the nodes that the push reaches by itself. Relaxing passes it on to the rest.
pub fn Push.start(self, edit crowd: Crowd) {
  // The brush's own node is the last.
  if @growth != :rest { crowd.wake(crowd.mesh.nodes.size - 1) }
  if @growth is :tuck | :close(_) { reshape_wet_line(edit crowd, @growth) }
  if @wedge is some(wedge) { drive_wedge(edit crowd, wedge) }
  if @manner == :stiff {
    for ram in @rams(crowd.mesh) {
      carry_out(edit crowd, ram.shoves(crowd.mesh, crowd.nearby), ram.heading)
    }
  } else if @is_stride() {
    send_wave(edit crowd)
    shove_thick_band(edit crowd)
  }
}

fn Push.is_stride(self) -> Bool { @growth is :slide(_) | :extend(_) }

pub fn Push.rams(self, mesh: Mesh) -> List<Ram> {
  if @is_stride() { return [Ram.at_tip(mesh)] }
  wedge = @wedge else return []
  Ram.out_of(wedge, mesh)
}

fn reshape_wet_line(edit crowd: Crowd, growth: Growth) {
  run = copy crowd.mesh.runs[crowd.mesh.runs.size - 1]
  moved = if growth == :tuck {
    tuck_in(edit crowd.mesh.nodes, run, crowd.shape)
  } else {
    round_seam(edit crowd.mesh.nodes, run, crowd.shape, crowd.discs)
  }

  for id in moved { crowd.wake(id) }
}

fn drive_wedge(edit crowd: Crowd, wedge: Disc) {
  crowd.discs.push(wedge)
  for id in crowd.nodes_within(wedge.middle, wedge.radius) { crowd.wake(id) }
}

// Like a boat's bow wave, this moves the older lines that are ahead of the brush before it's there.
fn send_wave(edit crowd: Crowd) {
  tip = copy crowd.mesh.nodes[crowd.mesh.nodes.size - 1]
  heading = tip.anchor.toward(tip.at)
  for id in crowd.nodes_within(tip.at, wave_range) {
    edit node = crowd.mesh.nodes[id]
    away = tip.at.toward(node.home)
    ahead = away.dot(heading)
    if node.line == tip.line or node.is_fixed or ahead <= 0.0 { continue }
    closeness = (wave_range - node.home.distance(tip.at)) / (wave_range - spacing)
    node.at = node.at.plus(away.times(wave_push * ahead * ahead * closeness))
    crowd.wake(id)
  }
}

// Loops that would slide into a pin or the edge bend instead, or they'd be crushed against it.
fn shove_thick_band(edit crowd: Crowd) {
  ram = Ram.at_tip(crowd.mesh).squared_up(crowd.mesh, crowd.nearby)
  var shoves = ram.shoves(crowd.mesh, crowd.nearby)
  if shoves.all(shove => shove.depth <= thin_band) { return }
  if shoves.any(shove => crowd.mesh.runs[crowd.mesh.nodes[shove.id].line].is_closed) {
    sliding = ram.shoves(crowd.mesh, crowd.nearby, loop_fade: sliding_fade)
    crowd.do_loops_slide = not sliding.any(shove => is_obstructed(crowd, shove, ram.heading))
    if crowd.do_loops_slide { shoves = sliding }
  }

  carry_out(edit crowd, shoves, ram.heading)
}

fn is_obstructed(crowd: Crowd, shove: Shove, heading: Vector) -> Bool {
  node = crowd.mesh.nodes[shove.id]
  to = node.home.plus(heading.times(shove.distance))
  must_stay = node.is_fixed and not node.is_tip()
  must_stay or forces.off_obstacles(to, crowd.shape, crowd.discs).distance(to) > stir
}

// A node may have gone part of the way already, on the wave.
fn carry_out(edit crowd: Crowd, shoves: [Shove], heading: Vector) {
  for shove in shoves {
    edit node = crowd.mesh.nodes[shove.id]
    if node.is_fixed { continue }
    node.at = node.at.plus(heading.times(max(shove.distance - shift_of(node).dot(heading), 0.0)))
    crowd.wake(shove.id)
  }

  crowd.work += 4 * shoves.size
}
