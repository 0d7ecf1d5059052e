// The code only ever measures from bead to bead. This file proves that that's enough to keep two
// lines apart, along their links and their curves. None of it runs.
import ./bend { Bend, middle_of }
import ./curve { Blend, Place, place_on }
import ./line { Line, Weight, is_smooth, max_link }
import ./offset { Offset, legs_span_little }
import ./point { Point, are_within }
import ./spacing { are_spaced, bead_gap }

// No point of one line comes this close to any point of another.
pub const min_gap = 110

// So even the boldest paint leaves bare floor between two lines.
claim every weight: Weight { weight.width < min_gap }

// A bend's squared distance from anywhere is at most this much less than that of its three beads.
pub const sag = max_link * max_link / 4

// This covers the links too, and the corners that the curves cut off. So in rounding them a loop
// sweeps over no other line, and its curve has the same lines inside it as its links do.
pub proof fn curves_keep_the_gap(
  lines: [Line],
  k: Size,
  i: Size,
  l: Size,
  j: Size,
  first: Blend,
  second: Blend,
) {
  require k < lines.size and l < lines.size and k != l and are_spaced(lines)
  require is_smooth(lines[k]) and is_smooth(lines[l])
  require i < lines[k].beads.size and j < lines[l].beads.size
  require first.is_in_corner() and second.is_in_corner()

  spec one = Bend.at(lines[k], i)
  spec other = Bend.at(lines[l], j)
  claim place_on(one, first).is_beyond(place_on(other, second), min_gap * min_gap)

  far_bends_keep_the_gap(one, other, first, second)
}

pub spec fn has_short_links(bend: Bend) -> Bool {
  are_within(bend.before, bend.bead, max_link) and are_within(bend.bead, bend.after, max_link)
}

spec fn is_spaced_from(bend: Bend, point: Point) -> Bool {
  not are_within(bend.before, point, bead_gap)
    and not are_within(bend.bead, point, bead_gap)
    and not are_within(bend.after, point, bead_gap)
}

// Each of the two bends sags toward the other.
proof fn far_bends_keep_the_gap(one: Bend, other: Bend, first: Blend, second: Blend) {
  require has_short_links(one) and has_short_links(other)
  require first.is_in_corner() and second.is_in_corner()
  require is_spaced_from(other, one.before) and is_spaced_from(other, one.bead)
  require is_spaced_from(other, one.after)
  claim place_on(one, first).is_beyond(place_on(other, second), min_gap * min_gap)

  (place, least) = (place_on(other, second), min_gap * min_gap + sag)

  // The place on the other bend is far from all three of this one's beads.
  bend_is_beyond_point(other, second, one.before, least)
  bend_is_beyond_point(other, second, one.bead, least)
  bend_is_beyond_point(other, second, one.after, least)
  bend_is_beyond(one, first, place, min_gap * min_gap)
}

proof fn bend_is_beyond_point(bend: Bend, blend: Blend, point: Point, least: Int) {
  require has_short_links(bend) and blend.is_in_corner() and is_spaced_from(bend, point)
  require least + sag <= bead_gap * bead_gap
  claim Place.of(point).is_beyond(place_on(bend, blend), least)

  bend_is_beyond(bend, blend, Place.of(point), least)
  beyond_is_mutual(place_on(bend, blend), Place.of(point), least)
}

proof fn beyond_is_mutual(one: Place, other: Place, least: Int) {
  claim one.is_beyond(other, least) == other.is_beyond(one, least)
}

proof fn bend_is_beyond(bend: Bend, blend: Blend, place: Place, least: Int) {
  require has_short_links(bend) and blend.is_in_corner()
  require Place.of(bend.before).is_beyond(place, least + sag)
  require Place.of(bend.bead).is_beyond(place, least + sag)
  require Place.of(bend.after).is_beyond(place, least + sag)
  claim place_on(bend, blend).is_beyond(place, least)

  middle_is_beyond(bend.before, bend.bead, place, least)
  middle_is_beyond(bend.bead, bend.after, place, least)
  corner_is_beyond(bend, blend, place, least)
}

pub proof fn middle_is_beyond(a: Point, b: Point, place: Place, least: Int) {
  require are_within(a, b, max_link)
  require Place.of(a).is_beyond(place, least + sag) and Place.of(b).is_beyond(place, least + sag)
  claim Place.of_halves(middle_of(a, b)).is_beyond(place, least)

  link_is_short(a, b, place)
}

proof fn link_is_short(a: Point, b: Point, place: Place) {
  require are_within(a, b, max_link)

  spec link = Place.of(a).from(place).minus(Place.of(b).from(place))
  claim link.squared() <= 4 * sag * place.scale * place.scale
}

pub proof fn corner_is_beyond(bend: Bend, blend: Blend, place: Place, least: Int) {
  require has_short_links(bend) and blend.is_in_corner()
  require Place.of_halves(bend.start()).is_beyond(place, least)
  require Place.of(bend.bead).is_beyond(place, least + sag)
  require Place.of_halves(bend.end()).is_beyond(place, least)
  claim place_on(bend, blend).is_beyond(place, least)

  start = Place.of_halves(bend.start()).from(place)
  bead = Place.of_halves(middle_of(bend.bead, bend.bead)).from(place)
  end = Place.of_halves(bend.end()).from(place)
  link_is_short(bend.before, bend.bead, place)
  link_is_short(bend.bead, bend.after, place)
  unit = 4 * place.scale * place.scale
  blend_is_long(
    place_on(bend, blend).from(place),
    start,
    bead,
    end,
    blend,
    least * unit,
    sag * unit,
  )
}

// A blend's square is the mean of its parts' squares, less their spread. In the corner, the bead's
// weight makes up for all of that spread.
proof fn blend_is_long(
  mixed: Offset,
  u: Offset,
  v: Offset,
  w: Offset,
  blend: Blend,
  least: Int,
  leg: Int,
) {
  require blend.is_in_corner()
  require mixed.x == blend.start * u.x + blend.bead * v.x + blend.end * w.x
  require mixed.y == blend.start * u.y + blend.bead * v.y + blend.end * w.y
  require u.squared() > least and v.squared() > least + leg and w.squared() > least
  require u.minus(v).squared() <= leg and w.minus(v).squared() <= leg
  claim mixed.squared() > least * blend.total() * blend.total()

  (a, b, c, n) = (blend.start, blend.bead, blend.end, blend.total())
  mean = a * u.squared() + b * v.squared() + c * w.squared()
  spread =
    a * b * u.minus(v).squared() + c * b * w.minus(v).squared() + a * c * u.minus(w).squared()
  prove mixed.squared() == n * mean - spread
  legs_span_little(u, v, w)
  mean_is_over(u.squared(), v.squared(), w.squared(), blend, least, leg)
  spread_is_at_most(u.minus(v).squared(), w.minus(v).squared(), u.minus(w).squared(), blend, leg)
}

proof fn mean_is_over(x: Int, y: Int, z: Int, blend: Blend, least: Int, leg: Int) {
  require blend.is_in_corner() and x > least and y > least + leg and z > least

  spec n = blend.total()
  claim n * (blend.start * x + blend.bead * y + blend.end * z) > n * (n * least + blend.bead * leg)
}

proof fn spread_is_at_most(x: Int, y: Int, z: Int, blend: Blend, leg: Int) {
  require blend.is_in_corner() and 0 <= x <= leg and 0 <= y <= leg and 0 <= z <= 4 * leg
  claim blend.start * blend.bead * x + blend.end * blend.bead * y + blend.start * blend.end * z
    <= blend.total() * blend.bead * leg
}
