// Putting the brush down. On a crowded floor, the lines have to part first.
import ../rules/change { keeps_painted_lengths, keeps_rules }
import ../rules/floor { Floor }
import ../rules/line { Style }
import ../rules/pin { is_held }
import ./crowd { Manner }
import ./forces { Disc, on_floor }
import ./mesh { spacing }
import ./push { Push }
import ./room { Outcome, make_room }
import ./vector { Vector }

const wedge_growth = 24.0

// A wedge that drifts this much faster than it grows leaves the lines behind it alone, even if its
// way isn't quite square to them.
const lean = 1.25

// Adds a dot at the hand, or just beside it. If there's no room, the floor is left as it was.
pub fn land(edit floor: Floor, hand: Vector, style: Style, manner: Manner) -> Outcome {
  claim keeps_rules(old floor, floor)
  claim keeps_painted_lengths(old floor.lines, floor.lines, old floor.lines.size)
  claim if not result.is_taken { identical(floor, old floor) }
  claim if result.is_taken {
    floor.lines.size == old floor.lines.size + 1
      and floor.lines.last() is some(dot)
      and dot.beads.size == 1
      and dot.style == style
      and dot.pushed_from is none
  }

  var outcome = Outcome { is_taken: false, work: 0 }
  spot = roomiest_spot(floor, on_floor(hand, floor.shape)) else return outcome
  for drift in drifts(manner) {
    var parted = floor, wedge = Disc { middle: spot, radius: room_at(floor, spot) }
    while wedge.radius < spacing {
      radius = min(wedge.radius + wedge_growth, spacing)
      middle = on_floor(wedge.middle.plus(drift.times(radius - wedge.radius)), floor.shape)
      parting = make_room(edit parted, Push { wedge: Disc { middle, radius }, manner })
      outcome.work += parting.work
      if not parting.is_taken { break }
      wedge = Disc { middle, radius }
    }

    if parted.add_dot(wedge.middle.rounded(), style) {
      floor = parted
      return Outcome { ..outcome, is_taken: true }
    }
  }

  outcome
}

// How the wedge moves as it grows. The lines part both ways if they can. As a last resort, it
// pushes only those on one side, since the others may be packed against a pin or the edge.
fn drifts(manner: Manner) -> List<Vector> {
  ways = if manner == :stiff { 8 } else { 0 }
  [Vector(0.0, 0.0)] + List.filled_by(ways, way => Vector.at_angle(F64(way) * 0.7854).times(lean))
}

// A brush that comes down on top of a line slips off to one side.
fn roomiest_spot(floor: Floor, hand: Vector) -> Vector? {
  if is_held(floor.pins, hand.rounded()) { return none }
  if room_at(floor, hand) >= spacing / 2.0 { return hand }
  spots = List.filled_by(12, hour => {
    on_floor(hand.plus(Vector.at_angle(F64(hour) * 0.5236).times(spacing / 2.0)), floor.shape)
  })

  spots.filter(spot => not is_held(floor.pins, spot.rounded())).max_by(spot => room_at(floor, spot))
}

// The distance to the nearest bead, up to the spacing.
fn room_at(floor: Floor, spot: Vector) -> F64 {
  var room = spacing
  for line in floor.lines {
    for bead in line.beads { room = min(room, Vector.of(bead).distance(spot)) }
  }

  room
}
