test "strokes wait their turn, and each says once which floor it landed on" {
  var easel = Easel(Floor()), undo_sizes = List<Int>()
  for paint in 0..3 {
    easel.begin_stroke(Vector(1000.0, 1000.0 * F64(paint + 1)), Style { paint })
    easel.lead_stroke(Vector(9000.0, 1000.0 * F64(paint + 1)))
    easel.release_stroke()
  }

  while not easel.strokes.is_empty() {
    if easel.paint_frame().landed_on is some(floor) { undo_sizes.push(floor.lines.size) }
  }

  expect undo_sizes == [0, 1, 2]
  expect easel.floor.lines.map(line => (line.style.paint, line.beads.last()?.x))
    == [(0, 9000), (1, 9000), (2, 9000)]
}
