// Makes room for one step of the brush, and tries other ways if the floor refuses it. The physics
// only proposes, and the floor decides, so a mistake can stop the brush but can't break a rule.
import ../rules/change { keeps_painted_lengths, keeps_rules }
import ../rules/floor { Floor }
import ./crowd { Crowd, Manner }
import ./mesh { Mesh }
import ./nearby { Nearby }
import ./push { Push }

// `work` counts roughly the nodes that were visited, so that a caller can keep to a frame's time.
pub data Outcome { is_taken: Bool, work: Int }

// Where the lines can't flow out of the way, they get one more try, stiffly. That's left to the
// caller, so that it can wait for another frame.
pub fn Outcome.next_manner(self, tried: Manner) -> Manner {
  if not @is_taken and tried == :flowing { :stiff } else { :flowing }
}

// Takes one step, if room can be made for it. Otherwise the floor is left as it was.
pub fn make_room(edit floor: Floor, push: Push) -> Outcome {
  claim keeps_rules(old floor, floor) and floor.lines.size == old floor.lines.size
  claim if not result.is_taken { identical(floor, old floor) }
  claim if push.growth == :rest {
    keeps_painted_lengths(old floor.lines, floor.lines, floor.lines.size)
  } else {
    floor.lines.last()?.pushed_from == (old floor).lines.last()?.pushed_from
  }

  var work = 0
  for respacing in respacings(push.manner) {
    var crowd = Crowd(floor, mesh_for(floor, push, respacing), push.manner)
    push.start(edit crowd)
    crowd.relax()
    work += crowd.work
    if floor.step(crowd.motions(floor), is_painting: push.growth != :rest) {
      return Outcome { is_taken: true, work }
    }
  }

  Outcome { is_taken: false, work }
}

// In any tight spot that the push reaches, respacing may be the only thing that doesn't fit. But
// the lines in the brush's way can't stretch without it, so they're the last to give it up.
type Respacing = everywhere | in_the_way | nowhere

fn respacings(manner: Manner) -> [Respacing; 2] {
  if manner == :flowing { [:everywhere, :in_the_way] } else { [:in_the_way, :nowhere] }
}

fn mesh_for(floor: Floor, push: Push, respacing: Respacing) -> Mesh {
  mesh = Mesh.of(floor, push.growth, _ => respacing == :everywhere)
  if respacing != :in_the_way { return mesh }
  nearby = Nearby(mesh.nodes)
  shoves = push.rams(mesh).flat_map(ram => ram.shoves(mesh, nearby))
  beads = Set.of(shoves.map(shove => mesh.nodes[shove.id].home.rounded()))
  Mesh.of(floor, push.growth, bead => beads.has(bead))
}
