// Wherever the brush comes down, a hand that only trembles leaves a dot.
import ../rules/floor { Shape }
import ../rules/line { Line, Style }
import ../rules/samples { floor_of, stripe }
import ./painter { lead, lift, tip }
import ./stroke { Stroke }
import ./vector { Vector }

type Inset = Int where 0 <= it <= 700
type Tremble = Int where -110 <= it <= 110

// A place near one of the floor's corners.
data Place { shape: Shape, across: Inset, down: Inset, is_right: Bool, is_low: Bool }

fn Place.at(self) -> Vector {
  Vector(
    F64(if @is_right { @shape.width - @across } else { @across }),
    F64(if @is_low { @shape.height - @down } else { @down }),
  )
}

test "a trembling tap leaves one dot near the hand, at the edge or on a line" (
  place: Place,
  is_on_line: Bool,
  trembles: [(Tremble, Tremble); 3],
) {
  hand = if is_on_line { place.at().mix(Vector(3600.0, 3600.0), 0.5) } else { place.at() }
  lines: List<Line> = if is_on_line { [stripe(hand, place.across)] } else { [] }
  var floor = floor_of(lines, shape: place.shape)
  var stroke = Stroke(hand, Style {})
  for (x, y) in trembles {
    lead(edit stroke, edit floor, hand.plus(Vector(F64(x), F64(y))))
  }

  lift(edit stroke, edit floor)
  expect floor.lines.size == lines.size + 1 and floor.lines[lines.size].beads.size == 1
  expect tip(floor).distance(hand) < 190.0
}
