import ../art/outline { path_of }
import ../art/tracing { paint_round_ring }
import ../paint/vector { Vector }
import ./line { Line, Style, Weight }
import ./motion { Motion, Tie }
import ./samples { floor_of }

// The line leaves the pin at a slant, by the longest link there is. Then its next link swings.
test "paint of any width holds still at the very rim of a pin's ring" {
  (weight, (x, y)) = (each(Weight.all), each((1168, 1200), (1200, 1168), (1140, 1220)))
  pin = Pin { at: Point(1000, 1000) }
  line = Line {
    beads: [-240, -120, 0, 120].map(along => Point(x + along, y)),
    style: Style { weight },
  }

  var floor = floor_of([line], [pin])
  var swung = Motion { line, ties: List.filled_by(4, i => Tie { from: i, to: i }) }
  swung.line.beads[3] = Point(x + 95, y - 70)
  expect floor.step([swung], is_painting: true)
  expect paint_round_ring(
    path_of(floor.lines[0]),
    weight.width,
    Vector.of(pin.at),
    ring_radius(pin),
  ) == paint_round_ring(path_of(line), weight.width, Vector.of(pin.at), ring_radius(pin))
}
