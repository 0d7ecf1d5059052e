// No line crosses itself, along its links or its curve, because each bend's corner stays nearer to
// its own bead than to any other. None of it runs.
import ./bend { Bend }
import ./curve { Blend, Place, place_on }
import ./line { Line, is_smooth }
import ./offset { Offset }
import ./point { Point }
import ./spacing { are_spaced }

// Two bends of one line meet only where one ends and the next begins.
pub proof fn no_curve_crosses_itself(
  lines: [Line],
  k: Size,
  i: Size,
  j: Size,
  first: Blend,
  second: Blend,
) {
  require k < lines.size and are_spaced(lines) and is_smooth(lines[k]) and lines[k].beads.size >= 3
  require i < lines[k].beads.size and j < lines[k].beads.size and i != j
  require first.is_in_corner() and second.is_in_corner()

  spec one = place_on(Bend.at(lines[k], i), first)
  spec other = place_on(Bend.at(lines[k], j), second)
  claim one.from(other) != Offset { x: 0, y: 0 } or is_joint(lines[k], i, j, first)

  if is_joint(lines[k], i, j, first) { return }
  bend_keeps_to_its_bead(lines, k, i, j, first)
  bend_keeps_to_its_bead(lines, k, j, i, second)
  sides_differ(one, other, lines[k].beads[i], lines[k].beads[j])
}

// Whether the blend picks the very end of bend i that it shares with bend j.
spec fn is_joint(line: Line, i: Size, j: Size, blend: Blend) -> Bool {
  blend.bead == 0
    and ((line.after(i) == j and blend.start == 0) or (line.before(i) == j and blend.end == 0))
}

// This is above 0 if a place is nearer to its own bead, and 0 if it's as near to the other.
spec fn leaning(place: Place, own: Point, other: Point) -> Int {
  ((own.x + other.x) * place.scale - 2 * place.x) * (other.x - own.x)
    + ((own.y + other.y) * place.scale - 2 * place.y) * (other.y - own.y)
}

proof fn sides_differ(one: Place, other: Place, a: Point, b: Point) {
  require one.scale > 0 and other.scale > 0 and leaning(one, a, b) > 0 and leaning(other, b, a) >= 0
  claim one.from(other) != Offset { x: 0, y: 0 }

  way = one.from(other)
  prove leaning(one, a, b) * other.scale + leaning(other, b, a) * one.scale
    == 2 * (way.x * (a.x - b.x) + way.y * (a.y - b.y))
}

proof fn bend_keeps_to_its_bead(lines: [Line], k: Size, i: Size, j: Size, blend: Blend) {
  require k < lines.size and are_spaced(lines) and is_smooth(lines[k]) and lines[k].beads.size >= 3
  require i < lines[k].beads.size and j < lines[k].beads.size and i != j and blend.is_in_corner()

  spec bend = Bend.at(lines[k], i)
  spec lean = leaning(place_on(bend, blend), bend.bead, lines[k].beads[j])
  claim lean > 0 or (lean == 0 and is_joint(lines[k], i, j, blend))

  (chain, other) = (lines[k], lines[k].beads[j])
  if chain.before(i) != j and chain.before(i) != i { link_is_aside(lines, k, chain.before(i), j) }
  if chain.after(i) != j and chain.after(i) != i { link_is_aside(lines, k, i, j) }
  beads_differ(lines, k, i, j)
  (x, y, z) = (
    facing(other, bend.before, bend.bead),
    facing(other, bend.bead, bend.bead),
    facing(other, bend.bead, bend.after),
  )
  prove lean == 2 * (blend.start * x + blend.bead * y + blend.end * z)
  prove y > 0
    and (x > 0 or (x == 0 and chain.before(i) == j))
    and (z > 0 or (z == 0 and chain.after(i) == j))
}

// This is above 0 if two points are less than a right angle apart, as seen from the eye.
spec fn facing(eye: Point, a: Point, b: Point) -> Int {
  (a.x - eye.x) * (b.x - eye.x) + (a.y - eye.y) * (b.y - eye.y)
}

// Any other bead is either far from one end of a link, or next along the line, which turns gently.
proof fn link_is_aside(lines: [Line], k: Size, i: Size, j: Size) {
  require k < lines.size and are_spaced(lines) and is_smooth(lines[k])
  require i < lines[k].beads.size and j < lines[k].beads.size
  require j != i and j != lines[k].after(i) and lines[k].after(i) != i
  claim facing(lines[k].beads[j], lines[k].beads[i], lines[k].beads[lines[k].after(i)]) > 0

  chain = lines[k]
  prove chain.flows_at(i) and chain.flows_at(j)
  if chain.after(j) != i and chain.after(chain.after(i)) != j {
    prove not chain.are_neighbors(i, j) or not chain.are_neighbors(chain.after(i), j)
  }
}

pub proof fn beads_differ(lines: [Line], k: Size, i: Size, j: Size) {
  require k < lines.size and are_spaced(lines) and is_smooth(lines[k]) and lines[k].beads.size >= 3
  require i < lines[k].beads.size and j < lines[k].beads.size and i != j
  claim lines[k].beads[i] != lines[k].beads[j]

  chain = lines[k]
  prove chain.flows_at(i) and chain.flows_at(j)
  prove chain.flows_at(chain.before(i)) and chain.flows_at(chain.before(j))
}
