// A line is a chain of beads, joined by short straight links.
import json { Json }
import ./pin { Pin, is_held }
import ./point { Point, are_within, distance_down, distance_up, is_gentle_turn }

pub const max_link = 120
pub const min_loop_beads = 6
pub const paint_count = 5

// A place in whichever palette is showing.
pub type Paint = Int where 0 <= it < paint_count

pub table Weight | label: Str | width: Int {
  fine           | "Fine"     | 30
  medium         | "Medium"   | 64
  bold           | "Bold"     | 100
}

pub data Style { paint: Paint = 0, weight: Weight = :bold }

pub data Line {
  beads: List<Point>,
  is_closed: Bool = false,
  style: Style = Style {},
  // Its painted length, which is noted when another stroke first pushes it. So there's nothing to
  // do when its own stroke ends, or when a floor that was saved without this is opened.
  pushed_from: Size? = none,
}

Weight is Json
Style is Json
Line is Json

// The bead that the link from this one leads to. An open line's last bead leads to itself, so even
// a dot has a link.
pub fn Line.after(self, bead: Size) -> Int {
  if bead + 1 < @beads.size { bead + 1 } else if @is_closed { 0 } else { bead }
}

// The bead whose link leads to this one. An open line's first bead has only itself.
pub fn Line.before(self, bead: Size) -> Int {
  if bead > 0 { bead - 1 } else if @is_closed { @beads.size - 1 } else { bead }
}

// Whether a bead has to stay where it is, because a pin holds it or the other end of one of its
// links.
pub fn Line.is_pinned_at(self, bead: Size, pins: [Pin]) -> Bool {
  require bead < @beads.size

  is_held(pins, @beads[@before(bead)])
    or is_held(pins, @beads[bead])
    or is_held(pins, @beads[@after(bead)])
}

// Whether two beads are at most two links apart. Only those may be close together.
pub fn Line.are_neighbors(self, i: Size, j: Size) -> Bool {
  links = (i - j).abs()
  links <= 2 or (@is_closed and links >= @beads.size - 2)
}

// Whether the link from this bead is short, and turns gently into the next one. Where it isn't, the
// page says that a line has a jump, and where it doesn't, a kink.
pub fn Line.flows_at(self, bead: Size) -> Bool {
  require bead < @beads.size

  second = @after(bead)
  third = @after(second)
  are_within(@beads[bead], @beads[second], max_link)
    and (third == second or is_gentle_turn(@beads[bead], @beads[second], @beads[third]))
}

pub spec fn is_smooth(line: Line) -> Bool {
  line.beads.size >= (if line.is_closed { min_loop_beads } else { 1 })
    and every bead in 0..line.beads.size { line.flows_at(bead) }
}

pub fn check_smooth(line: Line) -> Bool {
  claim result == is_smooth(line)

  for bead in 0..line.beads.size {
    if not line.flows_at(bead) { return false }
  }

  line.beads.size >= (if line.is_closed { min_loop_beads } else { 1 })
}

// The length of a line's first few links, with each one rounded down, and with each rounded up. So
// its true length is between the two.
spec fn Line.length_bounds(self, links: Int) -> (Int, Int) {
  require 0 <= links <= @beads.size
  claim 0 <= result.0 <= result.1 <= 2 * result.0

  if links == 0 { return (0, 0) }
  (start, end) = (@beads[links - 1], @beads[@after(links - 1)])
  (down, up) = @length_bounds(links - 1)
  (down + distance_down(start, end), up + distance_up(start, end))
}

// The length along a line's path, which for a loop is all the way round.
pub spec fn Line.length_down(self) -> Int { @length_bounds(@beads.size).0 }
pub spec fn Line.length_up(self) -> Int { @length_bounds(@beads.size).1 }

// The length that a line had when its stroke ended. While it's wet, that's its length so far.
pub spec fn Line.painted_length(self) -> Int { @pushed_from else @length_up() }

pub fn Line.measure_painted(self) -> Int {
  claim result == @painted_length()

  if @pushed_from is some(painted) { return painted }
  var total = 0
  for i, bead in @beads { total += distance_up(bead, @beads[@after(i)]) }

  total
}

// Whether a line has at least half of its painted length. The rounding only asks more of it.
pub spec fn is_long_enough(line: Line) -> Bool { 2 * line.length_down() >= line.painted_length() }

pub fn check_long_enough(line: Line) -> Bool {
  claim result == is_long_enough(line)

  painted = line.pushed_from else return true
  var missing: Int = painted
  for i, bead in line.beads {
    invariant max(missing, 0) == max(painted - 2 * line.length_bounds(i).0, 0)

    if missing > 0 {
      missing -= 2 * distance_down(bead, line.beads[line.after(i)])
    }
  }

  missing <= 0
}

// The length of line that goes with its last few beads. Each link is rounded up.
pub spec fn Line.end_length(self, count: Int) -> Int {
  require 0 <= count < @beads.size

  if count == 0 { return 0 }
  first = @beads.size - count
  @end_length(count - 1) + distance_up(@beads[first - 1], @beads[first])
}

// Whether a line could lose this many beads from its end, and be at most `length` shorter.
pub spec fn Line.can_spare(self, count: Int, length: Int) -> Bool {
  0 <= count < @beads.size and @end_length(count) <= length
}

pub fn Line.beads_to_spare(self, length: Size) -> Int {
  require not @beads.is_empty()
  claim result >= 0 and not @can_spare(result + 1, length)
  claim every count in 0..=result { @can_spare(count, length) }

  var total = 0
  for count in 1..@beads.size {
    invariant total == @end_length(count - 1)

    first = @beads.size - count
    total += distance_up(@beads[first - 1], @beads[first])
    if total > length { return count - 1 }
  }

  @beads.size - 1
}
