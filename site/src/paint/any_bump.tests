// However the brush meets an obstruction, it follows a hand that leads it away, and holds still for
// one that goes on pushing.
import ../rules/floor { Floor }
import ../rules/pin { Pin, Reach }
import ../rules/samples { Degrees, direction, floor_of, stripe }
import ./painter { Pace, beads_under, bump, follows, lead, lift, tip }
import ./vector { Vector }

// The place on the pin's rim that the brush makes for.
const contact = Vector(6400.0, 3600.0)

type Slant = Int where -75 <= it <= 75
type Stripes = Int where 0 <= it <= 5
type RunUp = Int where 200 <= it <= 1200

// A pin lies the way that's `facing`, with stripes across its front. The brush comes in at a slant.
data Bump { reach: Reach, facing: Degrees, slant: Slant, stripes: Stripes, run_up: RunUp }

fn Bump.pin(self) -> Pin {
  Pin { at: contact.plus(direction(@facing).times(F64(@reach))).rounded(), reach: @reach }
}

fn Bump.floor(self) -> Floor {
  lines = List.filled_by(@stripes, i => {
    stripe(contact.plus(direction(@facing).times(100.0 - 200.0 * F64(i))), @facing, beads: 41)
  })

  floor_of(lines, [@pin()])
}

// A brush that glances off a band slips along it, so with stripes the slant is a third as much.
fn Bump.heading(self) -> Vector {
  direction(@facing + if @stripes > 0 { @slant / 3 } else { @slant })
}

fn Bump.way(self, distance: F64) -> Vector { contact.plus(@heading().times(distance)) }
fn Bump.start(self) -> Vector { @way(-F64(@run_up + 200 * @stripes)) }

// From a right angle on one side of the way straight out from the pin, to one on the other.
type Bearing = Int where -90 <= it <= 90
type Distance = Int where 500 <= it <= 2400

data Lead { bearing: Bearing, distance: Distance, pace: Pace }

// A way right along packed stripes, or along a pin that the brush only grazed, may have no room.
fn Lead.with_room(self, drawn: Bump) -> Lead {
  is_hemmed_in = drawn.stripes > 0 or drawn.slant.abs() > 60
  Lead { ..self, bearing: if is_hemmed_in { @bearing.clamp(-80, 80) } else { @bearing } }
}

fn is_led_away(drawn: Bump, away: Lead) -> Bool {
  var floor = drawn.floor()
  patch = beads_under(drawn.pin(), floor)
  var stroke = bump(edit floor, drawn.start(), drawn.way(220.0))
  to = tip(floor).plus(direction(drawn.facing + 180 + away.bearing).times(F64(away.distance)))

  // Among stripes, the brush may still be turning when a short lead ends. Any stroke then stops
  // where it's trailing, up to 160 from the hand.
  within = if drawn.stripes > 0 and away.distance < 1000 { 160.0 } else { 100.0 }
  is_followed = follows(edit stroke, edit floor, drawn.way(220.0), to, away.pace, within: within)

  // A hand that goes back by the line's start closes it.
  (is_followed or stroke.stage == :closed) and beads_under(drawn.pin(), floor) == patch
}

test "however the brush hit a pin, it follows a hand that leads it sideways or back" (
  drawn: Bump,
  away: Lead,
) {
  set_time_limit(120s)
  expect is_led_away(drawn, away.with_room(drawn))
}

type Near = Int where 170 <= it <= 900

// A turn toward a hand that's ahead or beside may back off twice, and the claims cover each alone.
test "a whole turn takes back no more than the line's last 300" (
  drawn: Bump,
  bearing: Bearing,
  distance: Near,
  is_lifted: Bool,
) {
  set_time_limit(120s)
  bare = Bump { ..drawn, stripes: 0 }
  var floor = bare.floor(), stroke = bump(edit floor, bare.start(), bare.way(220.0))
  kept = floor.lines[0].beads.filter(bead => Vector.of(bead).distance(tip(floor)) >= 300.0)
  stroke.lead_to(
    tip(floor).plus(direction(bare.facing + bare.slant + bearing).times(F64(distance)))
  )
  if is_lifted { stroke.release() }
  while stroke.stage == :blocked and stroke.is_busy() { stroke.advance(edit floor, 1) }

  // The paint just before the turn may be smoothed by a hair.
  for i, bead in kept {
    expect Vector.of(floor.lines[0].beads[i]).distance(Vector.of(bead)) < 10.0
  }
}

type Tremble = Int where -70 <= it <= 70

test "however the brush hit a pin, nothing moves while the hand trembles in it" (
  drawn: Bump,
  trembles: [(Tremble, Tremble); 12],
) {
  set_time_limit(120s)
  var floor = drawn.floor(), stroke = bump(edit floor, drawn.start(), drawn.way(220.0))
  stuck = copy floor
  for (x, y) in trembles {
    hand = drawn.way(220.0).plus(Vector(F64(x), F64(y)))
    if drawn.pin().holds(hand.rounded()) { lead(edit stroke, edit floor, hand) }
  }

  lift(edit stroke, edit floor)
  expect stroke.stage == :stopped and floor == stuck
}

type Thick = Int where 6 <= it <= 12
type Turn = Int where 110 <= it <= 160

test "a brush that has packed a thick band against the edge turns through it to the hand" (
  count: Thick,
  turn: Turn,
  is_leftward: Bool,
) {
  set_time_limit(120s)
  front = 12_000.0 - 200.0 * F64(count)
  lines = List.filled_by(count, i => stripe(Vector(front + 200.0 * F64(i), 3600.0), 0, beads: 61))
  var floor = floor_of(lines)
  hand = Vector(12_700.0, 3600.0)
  var stroke = bump(edit floor, Vector(front - 250.0, 3600.0), hand)
  to = tip(floor).plus(direction(if is_leftward { -turn } else { turn }).times(1200.0))
  expect follows(edit stroke, edit floor, hand, to, :jump)
}
