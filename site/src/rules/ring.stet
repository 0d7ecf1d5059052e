// No paint inside a pin's ring moves, and none enters it, however wide. None of it runs.
import ./bend { Bend, middle_of }
import ./change { keeps_rules }
import ./clearance { corner_is_beyond, middle_is_beyond, sag }
import ./curve { Blend, Place, place_on }
import ./floor { Floor }
import ./line { Line, Weight, is_smooth, max_link }
import ./motion { agree_under }
import ./offset { difference_is_short }
import ./pin { Pin, is_held, ring_radius }
import ./point { Point, are_within, distance_squared }
import ./spacing { are_spaced }
import ./untangled { beads_differ }

spec fn is_in_ring(pin: Pin, place: Place) -> Bool {
  place.scale > 0 and not Place.of(pin.at).is_beyond(place, ring_radius(pin) * ring_radius(pin))
}

// A place on a line's curve, `step / steps` of the way along the bend at a bead.
spec data Spot { bead: Size, step: Int, steps: Int }

// Whether the spot is on the line, and a place is within half the line's width of it.
spec fn covers(line: Line, spot: Spot, place: Place) -> Bool {
  half = line.style.weight.width / 2
  spot.bead < line.beads.size
    and 0 <= spot.step <= spot.steps
    and spot.steps > 0
    and not place_on(Bend.at(line, spot.bead), Blend.on_curve(spot.step, spot.steps))
      .is_beyond(place, half * half)
}

spec fn paints(line: Line, place: Place) -> Bool {
  any spot: Spot { covers(line, spot, place) }
}

// However much is painted, each place in a ring is covered by just the line that covered it before.
pub proof fn ring_keeps_its_paint(before: Floor, after: Floor, pin: Pin, place: Place, k: Size) {
  require keeps_rules(before, after) and before.pins.has(pin) and is_in_ring(pin, place)
  require k < after.lines.size
  claim paints(after.lines[k], place) == (k < before.lines.size and paints(before.lines[k], place))

  if k < before.lines.size {
    paint_is_shared(before.pins, pin, before.lines, after.lines, k, place)
    paint_is_shared(before.pins, pin, after.lines, before.lines, k, place)
  } else {
    prove every spot: Spot { not covers(after.lines[k], spot, place) } by {
      if covers(after.lines[k], spot, place) { paint_is_held(pin, after.lines[k], spot, place) }
    }
  }
}

proof fn paint_is_shared(pins: [Pin], pin: Pin, one: [Line], other: [Line], k: Size, place: Place) {
  require k < one.size and are_spaced(one) and is_smooth(one[k])
  require k < other.size and are_spaced(other) and is_smooth(other[k])
  require agree_under(pins, one[k], other[k]) and one[k].style == other[k].style
  require pins.has(pin) and is_in_ring(pin, place)
  claim if paints(one[k], place) { paints(other[k], place) }

  prove every spot: Spot {
    if covers(one[k], spot, place) { paints(other[k], place) }
  } by {
    paint_is_held(pin, one[k], spot, place)
    held = held_spot(pin, one[k], spot, place)
    prove other[k].beads.has(one[k].beads[held.bead])
    if other[k].beads.find(one[k].beads[held.bead]) is some(j) {
      held_bend_stays(pins, one, other, k, held.bead, j)
      prove covers(other[k], Spot { ..held, bead: j }, place)
    }
  }
}

// What a loose bend paints of a ring, one of its ends paints too. That end is also on the next
// bend, which the pin holds.
spec fn held_spot(pin: Pin, line: Line, spot: Spot, place: Place) -> Spot {
  require spot.bead < line.beads.size

  start = Spot { bead: line.before(spot.bead), step: 1, steps: 1 }
  if pin.holds(line.beads[spot.bead]) { return spot }
  if pin.holds(line.beads[start.bead]) and covers(line, start, place) { return start }
  Spot { bead: line.after(spot.bead), step: 0, steps: 1 }
}

proof fn paint_is_held(pin: Pin, line: Line, spot: Spot, place: Place) {
  require is_smooth(line) and is_in_ring(pin, place) and covers(line, spot, place)

  spec held = held_spot(pin, line, spot, place)
  claim covers(line, held, place) and pin.holds(line.beads[held.bead])

  (bend, half) = (Bend.at(line, spot.bead), line.style.weight.width / 2)
  if pin.holds(bend.bead) { return }
  prove line.flows_at(line.before(spot.bead)) and line.flows_at(spot.bead)
  loose_link_misses(pin, bend.before, bend.bead, line.style.weight, place)
  loose_link_misses(pin, bend.bead, bend.after, line.style.weight, place)
  if not Place.of_halves(bend.start()).is_beyond(place, half * half) { return }
  if not Place.of_halves(bend.end()).is_beyond(place, half * half) { return }

  // A bend whose bead and both ends are clear of the place can't have painted it.
  loose_bead_is_far(pin, bend.bead, line.style.weight, place)
  corner_is_beyond(bend, Blend.on_curve(spot.step, spot.steps), place, half * half)
}

proof fn loose_link_misses(pin: Pin, a: Point, b: Point, weight: Weight, place: Place) {
  spec half = weight.width / 2

  require are_within(a, b, max_link) and is_in_ring(pin, place)

  claim pin.holds(a)
    or pin.holds(b)
    or Place.of_halves(middle_of(a, b)).is_beyond(place, half * half)

  if pin.holds(a) or pin.holds(b) { return }
  loose_bead_is_far(pin, a, weight, place)
  loose_bead_is_far(pin, b, weight, place)
  middle_is_beyond(a, b, place, half * half)
}

// The rim that a pin holds outside its ring has room for a bend's sag, and for its paint.
proof fn loose_bead_is_far(pin: Pin, bead: Point, weight: Weight, place: Place) {
  spec half = weight.width / 2

  require not pin.holds(bead) and is_in_ring(pin, place)

  claim Place.of(bead).is_beyond(place, half * half + sag)

  // With bold paint, a rim of 78 would be too narrow.
  rim = pin.reach - ring_radius(pin)
  prove rim * rim >= half * half + sag
  rim_lies_between(pin.at, bead, place, ring_radius(pin), rim)
}

// Wherever a held bead has got to in its line, it has the same bend.
proof fn held_bend_stays(pins: [Pin], before: [Line], after: [Line], k: Size, i: Size, j: Size) {
  require k < before.size and are_spaced(before) and is_smooth(before[k])
  require k < after.size and are_spaced(after) and is_smooth(after[k])
  require agree_under(pins, before[k], after[k])
  require i < before[k].beads.size and j < after[k].beads.size
  require before[k].beads[i] == after[k].beads[j] and is_held(pins, before[k].beads[i])
  claim Bend.at(before[k], i) == Bend.at(after[k], j)

  held_links_stay(pins, before, after, k, i, j)
  held_links_stay(pins, after, before, k, j, i)
}

proof fn held_links_stay(pins: [Pin], one: [Line], other: [Line], k: Size, i: Size, j: Size) {
  require k < one.size and k < other.size and are_spaced(other) and is_smooth(other[k])
  require agree_under(pins, one[k], other[k])
  require i < one[k].beads.size and j < other[k].beads.size
  require one[k].beads[i] == other[k].beads[j] and is_held(pins, one[k].beads[i])

  spec bend = Bend.at(one[k], i)
  claim bend.before == bend.bead or bend.before == Bend.at(other[k], j).before
  claim bend.after == bend.bead or bend.after == Bend.at(other[k], j).after

  if other[k].beads.size < 3 { return }
  prove every m in 0..other[k].beads.size { m == j or other[k].beads[m] != bend.bead } by {
    if m != j { beads_differ(other, k, m, j) }
  }
}

proof fn rim_lies_between(middle: Point, bead: Point, place: Place, inside: Int, rim: Int) {
  require inside >= 0 and rim >= 0 and place.scale > 0
  require distance_squared(middle, bead) > (inside + rim) * (inside + rim)
  require not Place.of(middle).is_beyond(place, inside * inside)
  claim Place.of(bead).is_beyond(place, rim * rim)

  (u, v, k) = (Place.of(middle).from(place), Place.of(bead).from(place), place.scale)
  if Place.of(bead).is_beyond(place, rim * rim) { return }
  difference_is_short(u, v, inside * k, rim * k)
}
