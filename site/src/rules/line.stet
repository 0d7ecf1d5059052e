// A line is a chain of beads, joined by short straight links.
import json { Json }
import ./pin { Pin, is_held }
import ./point { Point, are_within, distance_up, is_gentle_turn }

pub const max_link = 120
pub const min_loop_beads = 6
pub const paint_count = 5

// A place in whichever palette is showing.
pub type Paint = Int where 0 <= it < paint_count

pub table Weight | label: Str | width: Int {
  fine           | "Fine"     | 30
  medium         | "Medium"   | 64
  bold           | "Bold"     | 100
}

pub data Style { paint: Paint = 0, weight: Weight = :bold }
pub data Line { beads: List<Point>, is_closed: Bool = false, style: Style = Style {} }

Weight is Json
Style is Json
Line is Json

// The bead that the link from this one leads to. An open line's last bead leads to itself, so even
// a dot has a link.
pub fn Line.after(self, bead: Size) -> Int {
  if bead + 1 < @beads.size { bead + 1 } else if @is_closed { 0 } else { bead }
}

// The bead whose link leads to this one. An open line's first bead has only itself.
pub fn Line.before(self, bead: Size) -> Int {
  if bead > 0 { bead - 1 } else if @is_closed { @beads.size - 1 } else { bead }
}

// Whether a bead has to stay where it is, because a pin holds it or the other end of one of its
// links.
pub fn Line.is_pinned_at(self, bead: Size, pins: [Pin]) -> Bool {
  require bead < @beads.size

  is_held(pins, @beads[@before(bead)])
    or is_held(pins, @beads[bead])
    or is_held(pins, @beads[@after(bead)])
}

// Whether two beads are at most two links apart. Only those may be close together.
pub fn Line.are_neighbors(self, i: Size, j: Size) -> Bool {
  links = (i - j).abs()
  links <= 2 or (@is_closed and links >= @beads.size - 2)
}

// Whether the link from this bead is short, and turns gently into the next one.
pub fn Line.flows_at(self, bead: Size) -> Bool {
  require bead < @beads.size

  second = @after(bead)
  third = @after(second)
  are_within(@beads[bead], @beads[second], max_link)
    and (third == second or is_gentle_turn(@beads[bead], @beads[second], @beads[third]))
}

pub spec fn is_smooth(line: Line) -> Bool {
  line.beads.size >= (if line.is_closed { min_loop_beads } else { 1 })
    and every bead in 0..line.beads.size { line.flows_at(bead) }
}

pub fn check_smooth(line: Line) -> Bool {
  claim result == is_smooth(line)

  for bead in 0..line.beads.size {
    if not line.flows_at(bead) { return false }
  }

  line.beads.size >= (if line.is_closed { min_loop_beads } else { 1 })
}

// The length of line that goes with its last few beads. Each link is rounded up.
pub spec fn Line.end_length(self, count: Int) -> Int {
  require 0 <= count < @beads.size

  if count == 0 { return 0 }
  first = @beads.size - count
  @end_length(count - 1) + distance_up(@beads[first - 1], @beads[first])
}

// Whether a line could lose this many beads from its end, and be at most `length` shorter.
pub spec fn Line.can_spare(self, count: Int, length: Int) -> Bool {
  0 <= count < @beads.size and @end_length(count) <= length
}

pub fn Line.beads_to_spare(self, length: Size) -> Int {
  require not @beads.is_empty()
  claim result >= 0 and not @can_spare(result + 1, length)
  claim every count in 0..=result { @can_spare(count, length) }

  var total = 0
  for count in 1..@beads.size {
    invariant total == @end_length(count - 1)

    first = @beads.size - count
    total += distance_up(@beads[first - 1], @beads[first])
    if total > length { return count - 1 }
  }

  @beads.size - 1
}
