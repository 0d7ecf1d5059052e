// The code only ever measures from bead to bead. This file proves that that's enough: the links
// between the beads can't cross either. clearance.stet and untangled.stet do the same for the
// curves that are drawn. None of it runs.
import ./arithmetic { scaling_keeps_order }
import ./bend { Bend }
import ./clearance { curves_keep_the_gap, min_gap }
import ./curve { Place, corner_of_link, links_lie_in_corners, place_on }
import ./line { Line, Weight, is_smooth, max_link }
import ./offset { Offset }
import ./pin { Pin, ring_radius }
import ./point { Point, are_within, distance_squared }
import ./spacing { are_spaced }
import ./untangled { no_curve_crosses_itself }

// Picks a point on each of two links. The first is `first / parts` of the way along its link.
pub spec data Pick { first: Int, second: Int, parts: Int }

spec fn is_on_links(pick: Pick) -> Bool {
  pick.parts > 0 and 0 <= pick.first <= pick.parts and 0 <= pick.second <= pick.parts
}

// How far the point on the link ab is from the one on cd, along one axis, times `parts`.
spec fn offset(a: Int, b: Int, c: Int, d: Int, pick: Pick) -> Int {
  (a - c) * pick.parts + (b - a) * pick.first - (d - c) * pick.second
}

spec fn gap_squared(a: Point, b: Point, c: Point, d: Point, pick: Pick) -> Int {
  across = offset(a.x, b.x, c.x, d.x, pick)
  down = offset(a.y, b.y, c.y, d.y, pick)
  across * across + down * down
}

// Whether the picked points, on link i of one line and link j of another, are over `gap` apart.
spec fn are_apart(one: Line, i: Size, other: Line, j: Size, pick: Pick, gap: Int) -> Bool {
  require i < one.beads.size and j < other.beads.size

  (a, b) = (one.beads[i], one.beads[one.after(i)])
  (c, d) = (other.beads[j], other.beads[other.after(j)])
  gap_squared(a, b, c, d, pick) > gap * gap * pick.parts * pick.parts
}

pub proof fn lines_keep_the_gap(lines: [Line], k: Size, i: Size, l: Size, j: Size, pick: Pick) {
  require k < lines.size and l < lines.size and k != l and are_spaced(lines)
  require is_smooth(lines[k]) and is_smooth(lines[l])
  require i < lines[k].beads.size and j < lines[l].beads.size and is_on_links(pick)
  claim are_apart(lines[k], i, lines[l], j, pick, min_gap)

  (one, first) = corner_of_link(lines[k], i, pick.first, pick.parts)
  (other, second) = corner_of_link(lines[l], j, pick.second, pick.parts)
  links_lie_in_corners(lines[k], i, pick.first, pick.parts)
  links_lie_in_corners(lines[l], j, pick.second, pick.parts)
  curves_keep_the_gap(lines, k, one, l, other, first, second)
  gap_is_the_same(
    lines[k].beads[i],
    lines[k].beads[lines[k].after(i)],
    lines[l].beads[j],
    lines[l].beads[lines[l].after(j)],
    pick,
    place_on(Bend.at(lines[k], one), first),
    place_on(Bend.at(lines[l], other), second),
  )
}

// Two links of one line never meet, unless they share a bead.
pub proof fn no_line_crosses_itself(lines: [Line], k: Size, i: Size, j: Size, pick: Pick) {
  require k < lines.size and are_spaced(lines) and is_smooth(lines[k]) and is_on_links(pick)
  require i + 1 < j < lines[k].beads.size and lines[k].after(j) != i and lines[k].after(j) != j
  claim are_apart(lines[k], i, lines[k], j, pick, 0)

  chain = lines[k]
  (one, first) = corner_of_link(chain, i, pick.first, pick.parts)
  (other, second) = corner_of_link(chain, j, pick.second, pick.parts)
  links_lie_in_corners(chain, i, pick.first, pick.parts)
  links_lie_in_corners(chain, j, pick.second, pick.parts)
  no_curve_crosses_itself(lines, k, one, other, first, second)
  (here, there) = (place_on(Bend.at(chain, one), first), place_on(Bend.at(chain, other), second))
  prove here.from(there) != Offset { x: 0, y: 0 }
  (a, b, c, d) = (chain.beads[i], chain.beads[i + 1], chain.beads[j], chain.beads[chain.after(j)])
  gap_is_the_same(a, b, c, d, pick, here, there)
}

spec fn picked(a: Point, b: Point, step: Int, steps: Int) -> Place {
  Place {
    x: 2 * ((steps - step) * a.x + step * b.x),
    y: 2 * ((steps - step) * a.y + step * b.y),
    scale: 2 * steps,
  }
}

proof fn gap_is_the_same(
  a: Point,
  b: Point,
  c: Point,
  d: Point,
  pick: Pick,
  one: Place,
  other: Place,
) {
  require is_on_links(pick)
  require one == picked(a, b, pick.first, pick.parts)
    and other == picked(c, d, pick.second, pick.parts)

  spec gap = gap_squared(a, b, c, d, pick)
  claim if one.from(other) != Offset { x: 0, y: 0 } { gap > 0 }
  claim if one.is_beyond(other, min_gap * min_gap) {
    gap > min_gap * min_gap * pick.parts * pick.parts
  }

  (x, y, n) = (offset(a.x, b.x, c.x, d.x, pick), offset(a.y, b.y, c.y, d.y, pick), pick.parts)
  prove one.from(other) == Offset { x: 4 * n * x, y: 4 * n * y }
  prove one.from(other).squared() == gap * (16 * n * n)
  scaling_keeps_order(gap, min_gap * min_gap * n * n, 16 * n * n)
  if x != 0 or y != 0 { squares_are_positive(x, y) }
}

// A link that a pin holds by neither end would show no paint inside its ring. The other links can't
// change.
pub proof fn loose_paint_misses_the_ring(pin: Pin, a: Point, b: Point, weight: Weight, pick: Pick) {
  require is_on_links(pick) and are_within(a, b, max_link) and not pin.holds(a) and not pin.holds(b)

  spec clear = ring_radius(pin) + weight.width / 2
  claim gap_squared(a, b, pin.at, pin.at, pick) > clear * clear * pick.parts * pick.parts

  (s, n) = (pick.first, pick.parts)
  mean = (n - s) * distance_squared(a, pin.at) + s * distance_squared(b, pin.at)
  prove gap_squared(a, b, pin.at, pin.at, pick) == n * mean - s * (n - s) * distance_squared(a, b)
  mean_is_at_least(
    distance_squared(a, pin.at),
    distance_squared(b, pin.at),
    s,
    n,
    pin.reach * pin.reach,
  )
  is_at_most_a_quarter(distance_squared(a, b), s, n)

  // The link's middle sags into the patch by less than the rim has to spare.
  prove 4 * pin.reach * pin.reach - max_link * max_link > 4 * clear * clear
}

proof fn squares_are_positive(x: Int, y: Int) {
  require x != 0 or y != 0
  claim x * x + y * y > 0
}

proof fn mean_is_at_least(x: Int, y: Int, s: Int, n: Int, least: Int) {
  require 0 <= s <= n and x >= least and y >= least
  claim (n - s) * x + s * y >= n * least
}

proof fn is_at_most_a_quarter(link_squared: Int, s: Int, n: Int) {
  require 0 <= s <= n and link_squared <= max_link * max_link
  claim 4 * s * (n - s) * link_squared <= n * n * max_link * max_link
}
