// Rounding a line's corners takes it no nearer to other lines than its links may be, and doesn't
// let it swing about inside a pin. None of it runs.
import ./bend { Bend, middle_of }
import ./crossing { min_gap }
import ./curve { Blend, Offset, Place, place_on, product_is_at_most }
import ./line { Line, Weight, is_smooth, max_link }
import ./motion { agree_under }
import ./pin { Pin, is_held, ring_radius }
import ./point { Point, are_within, distance_squared }
import ./spacing { are_spaced, bead_gap }
import ./untangled { beads_differ }

// A bend's squared distance from anywhere is at most this much less than that of its three beads.
const sag = max_link * max_link / 4

// This covers the corners that the curves cut off too. So in rounding them a loop sweeps over no
// other line, and its curve has the same lines inside it as its links do.
pub proof fn curves_keep_the_gap(
  lines: [Line],
  k: Size,
  i: Size,
  l: Size,
  j: Size,
  first: Blend,
  second: Blend,
) {
  require k < lines.size and l < lines.size and k != l and are_spaced(lines)
  require is_smooth(lines[k]) and is_smooth(lines[l])
  require i < lines[k].beads.size and j < lines[l].beads.size
  require first.is_in_corner() and second.is_in_corner()

  spec one = Bend.at(lines[k], i)
  spec other = Bend.at(lines[l], j)
  claim place_on(one, first).is_beyond(place_on(other, second), min_gap * min_gap)

  far_bends_keep_the_gap(one, other, first, second)
}

// Wherever a held bead has got to in its line, it has the same bend.
pub proof fn held_bend_stays(
  pins: [Pin],
  before: [Line],
  after: [Line],
  k: Size,
  i: Size,
  j: Size,
) {
  require k < before.size and are_spaced(before) and is_smooth(before[k])
  require k < after.size and are_spaced(after) and is_smooth(after[k])
  require agree_under(pins, before[k], after[k])
  require i < before[k].beads.size and j < after[k].beads.size
  require before[k].beads.size >= 3 and after[k].beads.size >= 3
  require before[k].beads[i] == after[k].beads[j] and is_held(pins, before[k].beads[i])
  claim Bend.at(before[k], i) == Bend.at(after[k], j)

  held_links_stay(pins, before, after, k, i, j)
  held_links_stay(pins, after, before, k, j, i)
}

// How far inside a pin's ring the paint of a loose bend may reach. A link that leaves the ring is
// held, but the next one isn't, and the curve has begun to turn toward it.
table overhang(weight: Weight) -> Int {
  :fine or :medium => 0
  :bold            => 9
}

// A bend whose bead isn't held paints no
// more of the ring than its two ends do. Those are the middles of links, which either are held, or
// miss the ring by `loose_paint_misses_the_ring`.
pub proof fn loose_bend_misses_the_ring(
  pin: Pin,
  line: Line,
  bead: Size,
  blend: Blend,
  place: Place,
) {
  spec inside = ring_radius(pin) - overhang(line.style.weight)
  spec half = line.style.weight.width / 2

  require is_smooth(line) and bead < line.beads.size and not pin.holds(line.beads[bead])
  require blend.is_in_corner() and place.scale > 0
  require not Place.of(pin.at).is_beyond(place, inside * inside)

  spec bend = Bend.at(line, bead)
  claim place_on(bend, blend).is_beyond(place, half * half)
    or not Place.of_halves(bend.start()).is_beyond(place, half * half)
    or not Place.of_halves(bend.end()).is_beyond(place, half * half)

  if not Place.of_halves(bend.start()).is_beyond(place, half * half) { return }
  if not Place.of_halves(bend.end()).is_beyond(place, half * half) { return }
  rim = pin.reach - inside
  rim_lies_between(pin.at, bend.bead, place, inside, rim)
  corner_is_beyond(bend, blend, place, half * half)
}

proof fn held_links_stay(pins: [Pin], one: [Line], other: [Line], k: Size, i: Size, j: Size) {
  require k < one.size and k < other.size and are_spaced(other) and is_smooth(other[k])
  require agree_under(pins, one[k], other[k]) and other[k].beads.size >= 3
  require i < one[k].beads.size and j < other[k].beads.size
  require one[k].beads[i] == other[k].beads[j] and is_held(pins, one[k].beads[i])

  spec bend = Bend.at(one[k], i)
  claim bend.before == bend.bead or bend.before == Bend.at(other[k], j).before
  claim bend.after == bend.bead or bend.after == Bend.at(other[k], j).after

  prove every m in 0..other[k].beads.size { m == j or other[k].beads[m] != bend.bead } by {
    if m != j { beads_differ(other, k, m, j) }
  }
}

spec fn has_short_links(bend: Bend) -> Bool {
  are_within(bend.before, bend.bead, max_link) and are_within(bend.bead, bend.after, max_link)
}

spec fn is_spaced_from(bend: Bend, point: Point) -> Bool {
  not are_within(bend.before, point, bead_gap)
    and not are_within(bend.bead, point, bead_gap)
    and not are_within(bend.after, point, bead_gap)
}

// Each of the two bends sags toward the other.
proof fn far_bends_keep_the_gap(one: Bend, other: Bend, first: Blend, second: Blend) {
  require has_short_links(one) and has_short_links(other)
  require first.is_in_corner() and second.is_in_corner()
  require is_spaced_from(other, one.before) and is_spaced_from(other, one.bead)
  require is_spaced_from(other, one.after)
  claim place_on(one, first).is_beyond(place_on(other, second), min_gap * min_gap)

  (place, least) = (place_on(other, second), min_gap * min_gap + sag)

  // The place on the other bend is far from all three of this one's beads.
  bend_is_beyond_point(other, second, one.before, least)
  bend_is_beyond_point(other, second, one.bead, least)
  bend_is_beyond_point(other, second, one.after, least)
  bend_is_beyond(one, first, place, min_gap * min_gap)
}

proof fn bend_is_beyond_point(bend: Bend, blend: Blend, point: Point, least: Int) {
  require has_short_links(bend) and blend.is_in_corner() and is_spaced_from(bend, point)
  require least + sag <= bead_gap * bead_gap
  claim Place.of(point).is_beyond(place_on(bend, blend), least)

  bend_is_beyond(bend, blend, Place.of(point), least)
  beyond_is_mutual(place_on(bend, blend), Place.of(point), least)
}

proof fn beyond_is_mutual(one: Place, other: Place, least: Int) {
  claim one.is_beyond(other, least) == other.is_beyond(one, least)
}

proof fn bend_is_beyond(bend: Bend, blend: Blend, place: Place, least: Int) {
  require has_short_links(bend) and blend.is_in_corner()
  require Place.of(bend.before).is_beyond(place, least + sag)
  require Place.of(bend.bead).is_beyond(place, least + sag)
  require Place.of(bend.after).is_beyond(place, least + sag)
  claim place_on(bend, blend).is_beyond(place, least)

  middle_is_beyond(bend.before, bend.bead, place, least)
  middle_is_beyond(bend.bead, bend.after, place, least)
  corner_is_beyond(bend, blend, place, least)
}

proof fn middle_is_beyond(a: Point, b: Point, place: Place, least: Int) {
  require are_within(a, b, max_link)
  require Place.of(a).is_beyond(place, least + sag) and Place.of(b).is_beyond(place, least + sag)
  claim Place.of_halves(middle_of(a, b)).is_beyond(place, least)

  link_is_short(a, b, place)
}

proof fn link_is_short(a: Point, b: Point, place: Place) {
  require are_within(a, b, max_link)

  spec link = Place.of(a).from(place).minus(Place.of(b).from(place))
  claim link.squared() <= 4 * sag * place.scale * place.scale
}

proof fn corner_is_beyond(bend: Bend, blend: Blend, place: Place, least: Int) {
  require has_short_links(bend) and blend.is_in_corner()
  require Place.of_halves(bend.start()).is_beyond(place, least)
  require Place.of(bend.bead).is_beyond(place, least + sag)
  require Place.of_halves(bend.end()).is_beyond(place, least)
  claim place_on(bend, blend).is_beyond(place, least)

  start = Place.of_halves(bend.start()).from(place)
  bead = Place.of_halves(middle_of(bend.bead, bend.bead)).from(place)
  end = Place.of_halves(bend.end()).from(place)
  link_is_short(bend.before, bend.bead, place)
  link_is_short(bend.bead, bend.after, place)
  unit = 4 * place.scale * place.scale
  blend_is_long(
    place_on(bend, blend).from(place),
    start,
    bead,
    end,
    blend,
    least * unit,
    sag * unit,
  )
}

// A blend's square is the mean of its parts' squares, less their spread. In the corner, the bead's
// weight makes up for all of that spread.
proof fn blend_is_long(
  mixed: Offset,
  u: Offset,
  v: Offset,
  w: Offset,
  blend: Blend,
  least: Int,
  leg: Int,
) {
  require blend.is_in_corner()
  require mixed.x == blend.start * u.x + blend.bead * v.x + blend.end * w.x
  require mixed.y == blend.start * u.y + blend.bead * v.y + blend.end * w.y
  require u.squared() > least and v.squared() > least + leg and w.squared() > least
  require u.minus(v).squared() <= leg and w.minus(v).squared() <= leg
  claim mixed.squared() > least * blend.total() * blend.total()

  (a, b, c, n) = (blend.start, blend.bead, blend.end, blend.total())
  mean = a * u.squared() + b * v.squared() + c * w.squared()
  spread =
    a * b * u.minus(v).squared() + c * b * w.minus(v).squared() + a * c * u.minus(w).squared()
  prove mixed.squared() == n * mean - spread
  legs_span_little(u, v, w)
  mean_is_over(u.squared(), v.squared(), w.squared(), blend, least, leg)
  spread_is_at_most(u.minus(v).squared(), w.minus(v).squared(), u.minus(w).squared(), blend, leg)
}

proof fn legs_span_little(u: Offset, v: Offset, w: Offset) {
  claim u.minus(w).squared() <= 2 * u.minus(v).squared() + 2 * w.minus(v).squared()
}

proof fn mean_is_over(x: Int, y: Int, z: Int, blend: Blend, least: Int, leg: Int) {
  require blend.is_in_corner() and x > least and y > least + leg and z > least

  spec n = blend.total()
  claim n * (blend.start * x + blend.bead * y + blend.end * z) > n * (n * least + blend.bead * leg)
}

proof fn spread_is_at_most(x: Int, y: Int, z: Int, blend: Blend, leg: Int) {
  require blend.is_in_corner() and 0 <= x <= leg and 0 <= y <= leg and 0 <= z <= 4 * leg
  claim blend.start * blend.bead * x + blend.end * blend.bead * y + blend.start * blend.end * z
    <= blend.total() * blend.bead * leg
}

// The triangle inequality.
proof fn rim_lies_between(middle: Point, bead: Point, place: Place, inside: Int, rim: Int) {
  require inside >= 0 and rim >= 0 and place.scale > 0
  require distance_squared(middle, bead) > (inside + rim) * (inside + rim)
  require not Place.of(middle).is_beyond(place, inside * inside)
  claim Place.of(bead).is_beyond(place, rim * rim)

  (u, v, k) = (Place.of(middle).from(place), Place.of(bead).from(place), place.scale)
  if Place.of(bead).is_beyond(place, rim * rim) { return }
  difference_is_short(u, v, inside * k, rim * k)
}

proof fn difference_is_short(u: Offset, v: Offset, a: Int, b: Int) {
  require a >= 0 and b >= 0 and u.squared() <= a * a and v.squared() <= b * b
  claim u.minus(v).squared() <= (a + b) * (a + b)

  (dot, cross) = (u.x * v.x + u.y * v.y, u.x * v.y - u.y * v.x)
  prove dot * dot + cross * cross == u.squared() * v.squared()
  product_is_at_most(u.squared(), a * a, v.squared(), b * b)
  root_is_at_most(-dot, a * b)
}

proof fn root_is_at_most(x: Int, most: Int) {
  require most >= 0 and x * x <= most * most
  claim x <= most
}
