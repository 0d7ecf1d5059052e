// Beads keep their distance from each other. Links are shorter than that distance, so no line can
// slip between two beads of another.
import ./line { Line }
import ./point { Point, are_within, long_side }

// Beads that aren't neighbors on one line are always further apart than this.
pub const bead_gap = 140

// The grid has an empty border, so that every bead's cell has eight others round it.
const grid_side = long_side / bead_gap + 3

data Bead { line: Size, index: Size, at: Point }

pub spec fn are_spaced(lines: [Line]) -> Bool {
  every k in 0..lines.size {
    every i in 0..lines[k].beads.size {
      every l in 0..lines.size {
        every j in 0..lines[l].beads.size {
          (k == l and lines[k].are_neighbors(i, j))
            or not are_within(lines[k].beads[i], lines[l].beads[j], bead_gap)
        }
      }
    }
  }
}

// Compares each bead only with those in the cells round it.
pub fn check_spaced(lines: [Line]) -> Bool {
  claim result == are_spaced(lines)

  cells = sort_into_cells(lines)
  for k in 0..lines.size {
    for i in 0..lines[k].beads.size {
      invariant every j in 0..i { has_room(lines, bead_of(lines, k, j)) }

      if not check_room(lines, cells, bead_of(lines, k, i)) { return false }
    }
  }

  true
}

fn bead_of(lines: [Line], line: Size, index: Size) -> Bead {
  require line < lines.size and index < lines[line].beads.size

  Bead { line, index, at: lines[line].beads[index] }
}

fn cell_of(point: Point) -> Int {
  (point.y / bead_gap + 1) * grid_side + point.x / bead_gap + 1
}

fn clash(lines: [Line], a: Bead, b: Bead) -> Bool {
  require a.line < lines.size

  are_within(a.at, b.at, bead_gap)
    and not (a.line == b.line and lines[a.line].are_neighbors(a.index, b.index))
}

spec fn has_room(lines: [Line], bead: Bead) -> Bool {
  bead.line < lines.size and every l in 0..lines.size {
    every j in 0..lines[l].beads.size { not clash(lines, bead, bead_of(lines, l, j)) }
  }
}

spec fn is_filed(cells: [List<Bead>], bead: Bead) -> Bool {
  cells.size == grid_side * grid_side and cells[cell_of(bead.at)].has(bead)
}

spec fn are_filed(cells: [List<Bead>], lines: [Line], count: Int) -> Bool {
  cells.size == grid_side * grid_side and count <= lines.size and every l in 0..count {
    every j in 0..lines[l].beads.size { is_filed(cells, bead_of(lines, l, j)) }
  }
}

spec fn hold_only_beads(cells: [List<Bead>], lines: [Line]) -> Bool {
  every cell in cells {
    every bead in cell {
      bead.line < lines.size
        and bead.index < lines[bead.line].beads.size
        and bead.at == lines[bead.line].beads[bead.index]
    }
  }
}

fn sort_into_cells(lines: [Line]) -> List<List<Bead>> {
  claim are_filed(result, lines, lines.size) and hold_only_beads(result, lines)

  var cells = List.filled(grid_side * grid_side, List<Bead>())
  for k in 0..lines.size {
    for i in 0..lines[k].beads.size {
      bead = bead_of(lines, k, i)
      cells[cell_of(bead.at)].push(bead)
    }
  }

  cells
}

fn check_room(lines: [Line], cells: [List<Bead>], bead: Bead) -> Bool {
  proved require bead.line < lines.size and are_filed(cells, lines, lines.size)
  proved require hold_only_beads(cells, lines)
  claim result == has_room(lines, bead)

  prove every l in 0..lines.size {
    every j in 0..lines[l].beads.size { is_found_nearby(bead.at, lines[l].beads[j]) }
  }

  cell = cell_of(bead.at)
  is_row_clear(lines, cells, bead, cell - grid_side)
    and is_row_clear(lines, cells, bead, cell)
    and is_row_clear(lines, cells, bead, cell + grid_side)
}

fn is_row_clear(lines: [Line], cells: [List<Bead>], bead: Bead, middle: Int) -> Bool {
  require bead.line < lines.size and 1 <= middle < cells.size - 1
  claim result == every cell in middle - 1..middle + 2 {
    every other in cells[cell] { not clash(lines, bead, other) }
  }

  for cell in middle - 1..middle + 2 {
    if cells[cell].any(other => clash(lines, bead, other)) { return false }
  }

  true
}

spec fn is_found_nearby(a: Point, b: Point) -> Bool {
  offset = (cell_of(b) - cell_of(a)).abs()
  not are_within(a, b, bead_gap) or offset <= 1 or (offset - grid_side).abs() <= 1
}

proof fn close_points_have_close_cells(a: Point, b: Point) {
  about is_found_nearby(a, b)
  claim is_found_nearby(a, b)

  if are_within(a, b, bead_gap) {
    prove (a.x - b.x).abs() <= bead_gap and (a.y - b.y).abs() <= bead_gap
  }
}
