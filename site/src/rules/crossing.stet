// The code only ever measures from bead to bead. This file proves that that's enough: the links
// between the beads can't cross either. clearance.stet and untangled.stet do the same for the
// curves that are drawn. None of it runs.
import ./line { Line, Weight, is_smooth, max_link }
import ./pin { Pin, ring_radius }
import ./point { Point, are_within, distance_squared, is_gentle_turn }
import ./spacing { are_spaced, bead_gap }

// No point of one line comes this close to any point of another.
pub const min_gap = 110

// So even the boldest paint leaves bare floor between two lines.
claim every weight: Weight { weight.width < min_gap }

// Picks a point on each of two links. The first is `first / parts` of the way along its link.
pub spec data Pick { first: Int, second: Int, parts: Int }

spec fn is_on_links(pick: Pick) -> Bool {
  pick.parts > 0 and 0 <= pick.first <= pick.parts and 0 <= pick.second <= pick.parts
}

// How far the point on the link ab is from the one on cd, along one axis, times `parts`.
spec fn offset(a: Int, b: Int, c: Int, d: Int, pick: Pick) -> Int {
  (a - c) * pick.parts + (b - a) * pick.first - (d - c) * pick.second
}

spec fn gap_squared(a: Point, b: Point, c: Point, d: Point, pick: Pick) -> Int {
  across = offset(a.x, b.x, c.x, d.x, pick)
  down = offset(a.y, b.y, c.y, d.y, pick)
  across * across + down * down
}

// Whether the picked points, on link i of one line and link j of another, are over `gap` apart.
spec fn are_apart(one: Line, i: Size, other: Line, j: Size, pick: Pick, gap: Int) -> Bool {
  require i < one.beads.size and j < other.beads.size

  (a, b) = (one.beads[i], one.beads[one.after(i)])
  (c, d) = (other.beads[j], other.beads[other.after(j)])
  gap_squared(a, b, c, d, pick) > gap * gap * pick.parts * pick.parts
}

pub proof fn lines_keep_the_gap(lines: [Line], k: Size, i: Size, l: Size, j: Size, pick: Pick) {
  require k < lines.size and l < lines.size and k != l and are_spaced(lines)
  require is_smooth(lines[k]) and is_smooth(lines[l])
  require i < lines[k].beads.size and j < lines[l].beads.size and is_on_links(pick)
  claim are_apart(lines[k], i, lines[l], j, pick, min_gap)

  (one, other) = (lines[k], lines[l])
  far_links_keep_the_gap(
    one.beads[i],
    one.beads[one.after(i)],
    other.beads[j],
    other.beads[other.after(j)],
    pick,
  )
}

// Two links of one line never meet, unless they share a bead.
pub proof fn no_line_crosses_itself(lines: [Line], k: Size, i: Size, j: Size, pick: Pick) {
  require k < lines.size and are_spaced(lines) and is_smooth(lines[k]) and is_on_links(pick)
  require i + 1 < j < lines[k].beads.size and lines[k].after(j) != i and lines[k].after(j) != j
  claim are_apart(lines[k], i, lines[k], j, pick, 0)

  chain = lines[k]
  (a, b, c, d) = (chain.beads[i], chain.beads[i + 1], chain.beads[j], chain.beads[chain.after(j)])
  prove chain.flows_at(i) and chain.flows_at(j)
  if j == i + 2 {
    prove chain.flows_at(i + 1)
    gentle_turns_miss(a, b, c, d, pick)
  } else if chain.are_neighbors(i, j) {
    prove chain.flows_at(chain.after(j))
    gentle_turns_miss(c, d, a, b, Pick { ..pick, first: pick.second, second: pick.first })
  } else {
    spaced_links_miss(a, b, c, d, pick)
  }

  prove not meet(a, b, c, d, pick)
  squares_are_positive(offset(a.x, b.x, c.x, d.x, pick), offset(a.y, b.y, c.y, d.y, pick))
}

// A link that a pin holds by neither end would show no paint inside its ring. The other links can't
// change.
pub proof fn loose_paint_misses_the_ring(pin: Pin, a: Point, b: Point, weight: Weight, pick: Pick) {
  require is_on_links(pick) and are_within(a, b, max_link) and not pin.holds(a) and not pin.holds(b)

  spec clear = ring_radius(pin) + weight.width / 2
  claim gap_squared(a, b, pin.at, pin.at, pick) > clear * clear * pick.parts * pick.parts

  (s, n) = (pick.first, pick.parts)
  mean = (n - s) * distance_squared(a, pin.at) + s * distance_squared(b, pin.at)
  prove gap_squared(a, b, pin.at, pin.at, pick) == n * mean - s * (n - s) * distance_squared(a, b)
  mean_is_at_least(
    distance_squared(a, pin.at),
    distance_squared(b, pin.at),
    s,
    n,
    pin.reach * pin.reach,
  )
  is_at_most_a_quarter(distance_squared(a, b), s, n)

  // The link's middle sags into the patch by less than the rim has to spare.
  prove 4 * pin.reach * pin.reach - max_link * max_link > 4 * clear * clear
}

spec fn meet(a: Point, b: Point, c: Point, d: Point, pick: Pick) -> Bool {
  offset(a.x, b.x, c.x, d.x, pick) == 0 and offset(a.y, b.y, c.y, d.y, pick) == 0
}

proof fn squares_are_positive(x: Int, y: Int) {
  require x != 0 or y != 0
  claim x * x + y * y > 0
}

// The squared gap is a weighted mean of the four squared distances between the links' ends, less at
// most a quarter of each link's squared length.
proof fn far_links_keep_the_gap(a: Point, b: Point, c: Point, d: Point, pick: Pick) {
  require is_on_links(pick) and are_within(a, b, max_link) and are_within(c, d, max_link)
  require not are_within(a, c, bead_gap) and not are_within(a, d, bead_gap)
  require not are_within(b, c, bead_gap) and not are_within(b, d, bead_gap)
  claim gap_squared(a, b, c, d, pick) > min_gap * min_gap * pick.parts * pick.parts

  (s, t, n) = (pick.first, pick.second, pick.parts)
  from_a = (n - t) * distance_squared(a, c) + t * distance_squared(a, d)
  from_b = (n - t) * distance_squared(b, c) + t * distance_squared(b, d)

  // This identity is the heart of it. The rest bounds each of its terms.
  prove gap_squared(a, b, c, d, pick)
    == (n - s) * from_a
      + s * from_b
      - s * (n - s) * distance_squared(a, b)
      - t * (n - t) * distance_squared(c, d)
  mean_is_at_least(distance_squared(a, c), distance_squared(a, d), t, n, bead_gap * bead_gap)
  mean_is_at_least(distance_squared(b, c), distance_squared(b, d), t, n, bead_gap * bead_gap)
  mean_is_at_least(from_a, from_b, s, n, n * bead_gap * bead_gap)
  is_at_most_a_quarter(distance_squared(a, b), s, n)
  is_at_most_a_quarter(distance_squared(c, d), t, n)
}

proof fn mean_is_at_least(x: Int, y: Int, s: Int, n: Int, least: Int) {
  require 0 <= s <= n and x >= least and y >= least
  claim (n - s) * x + s * y >= n * least
}

proof fn is_at_most_a_quarter(link_squared: Int, s: Int, n: Int) {
  require 0 <= s <= n and link_squared <= max_link * max_link
  claim 4 * s * (n - s) * link_squared <= n * n * max_link * max_link
}

// Measured along bc, the link ab lies behind b, and the link cd lies beyond c.
proof fn gentle_turns_miss(a: Point, b: Point, c: Point, d: Point, pick: Pick) {
  require is_on_links(pick) and is_gentle_turn(a, b, c) and is_gentle_turn(b, c, d)
  claim not meet(a, b, c, d, pick)

  (x, y) = (c.x - b.x, c.y - b.y)
  behind = (pick.parts - pick.first) * ((b.x - a.x) * x + (b.y - a.y) * y)
  beyond = pick.second * (x * (d.x - c.x) + y * (d.y - c.y))
  between = pick.parts * (x * x + y * y)
  prove behind >= 0 and beyond >= 0 and between > 0

  // So the picked points are apart by the sum of those three.
  prove offset(a.x, b.x, c.x, d.x, pick) * x + offset(a.y, b.y, c.y, d.y, pick) * y
    == -(behind + between + beyond)
}

// If two links met, either their starts or their ends would be within a link's length.
proof fn spaced_links_miss(a: Point, b: Point, c: Point, d: Point, pick: Pick) {
  require is_on_links(pick) and are_within(a, b, max_link) and are_within(c, d, max_link)
  require not are_within(a, c, bead_gap) and not are_within(b, d, bead_gap)
  claim not meet(a, b, c, d, pick)

  (s, t, n) = (pick.first, pick.second, pick.parts)
  if s + t <= n {
    first_halves_miss(a, b, c, d, pick)
  } else {
    first_halves_miss(b, a, d, c, Pick { first: n - s, second: n - t, parts: n })
  }
}

proof fn first_halves_miss(a: Point, b: Point, c: Point, d: Point, pick: Pick) {
  require is_on_links(pick) and are_within(a, b, max_link) and are_within(c, d, max_link)
  require pick.first + pick.second <= pick.parts and not are_within(a, c, bead_gap)
  claim not meet(a, b, c, d, pick)

  (s, t, n) = (pick.first, pick.second, pick.parts)
  if meet(a, b, c, d, pick) {
    blend_is_short(a.x - c.x, a.y - c.y, a.x - b.x, a.y - b.y, d.x - c.x, d.y - c.y, s, t, n)
  }
}

// If w is a blend of the vectors u and v, it's no longer than they may be.
proof fn blend_is_short(
  wx: Int,
  wy: Int,
  ux: Int,
  uy: Int,
  vx: Int,
  vy: Int,
  s: Int,
  t: Int,
  n: Int,
) {
  require s >= 0 and t >= 0 and s + t <= n and n > 0
  require n * wx == s * ux + t * vx and n * wy == s * uy + t * vy
  require ux * ux + uy * uy <= max_link * max_link and vx * vx + vy * vy <= max_link * max_link
  claim wx * wx + wy * wy <= max_link * max_link

  most = max_link * max_link
  prove ux * vx + uy * vy <= most
  prove (n * wx) * (n * wx) == (s * ux + t * vx) * (s * ux + t * vx)
  prove (n * wy) * (n * wy) == (s * uy + t * vy) * (s * uy + t * vy)
}
