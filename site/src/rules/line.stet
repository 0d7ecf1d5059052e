// A line is a chain of beads, joined by short straight links.
import json { Json }
import ./point { Point, are_within, is_gentle_turn }

pub const max_link = 120
pub const min_loop_beads = 6
pub const paint_count = 5

// A place in whichever palette is showing.
pub type Paint = Int where 0 <= it < paint_count

pub table Weight | label: Str | width: Int {
  fine           | "Fine"     | 30
  medium         | "Medium"   | 64
  bold           | "Bold"     | 100
}

pub data Style { paint: Paint = 0, weight: Weight = :bold }
pub data Line { beads: List<Point>, is_closed: Bool = false, style: Style = Style {} }

Weight is Json
Style is Json
Line is Json

// The bead that the link from this one leads to. An open line's last bead leads to itself, so even
// a dot has a link.
pub fn Line.after(self, bead: Size) -> Int {
  if bead + 1 < @beads.size { bead + 1 } else if @is_closed { 0 } else { bead }
}

// Whether two beads are at most two links apart. Only those may be close together.
pub fn Line.are_neighbors(self, i: Size, j: Size) -> Bool {
  links = (i - j).abs()
  links <= 2 or (@is_closed and links >= @beads.size - 2)
}

// Whether the link from this bead is short, and turns gently into the next one.
pub fn Line.flows_at(self, bead: Size) -> Bool {
  require bead < @beads.size

  second = @after(bead)
  third = @after(second)
  are_within(@beads[bead], @beads[second], max_link)
    and (third == second or is_gentle_turn(@beads[bead], @beads[second], @beads[third]))
}

pub spec fn is_smooth(line: Line) -> Bool {
  line.beads.size >= (if line.is_closed { min_loop_beads } else { 1 })
    and every bead in 0..line.beads.size { line.flows_at(bead) }
}

pub fn check_smooth(line: Line) -> Bool {
  claim result == is_smooth(line)

  for bead in 0..line.beads.size {
    if not line.flows_at(bead) { return false }
  }

  line.beads.size >= (if line.is_closed { min_loop_beads } else { 1 })
}
