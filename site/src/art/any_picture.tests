// Pictures for the tests of what's kept and what's saved, with every part generated.
import ../paint/vector { Vector }
import ../rules/floor { Shape }
import ../rules/line { Line, Style }
import ../rules/pin { Pin }
import ../rules/point { Point }
import ../rules/samples { floor_of, level, ring, stripe }
import ./palette { Palette }
import ./picture { Name, Picture }

pub type Figure = dot | stripe | circle
pub data Mark { figure: Figure, style: Style, nudge: u8, is_pushed: Bool }
pub data Recipe { name: Text, palette: Palette, shape: Shape, marks: List<Mark>, pins: List<Pin> }

// Each mark gets a square of the floor to itself.
pub fn Recipe.picture(self) -> Picture {
  var lines = List<Line>()
  for i, mark in @marks[..min(@marks.size, 16)] {
    (x, y) = (500 + 1500 * (i % 4) + mark.nudge, 500 + 1500 * (i / 4) + mark.nudge)
    line = match mark.figure {
      :dot => Line { beads: [Point(x, y)] }
      :stripe => level(x, y, beads: 5)
      :circle => ring(Vector(F64(x), F64(y)), 300.0)
    }

    pushed_from = if mark.is_pushed { some(line.measure_painted() * 3 / 2) } else { none }
    lines.push(Line { ..line, style: mark.style, pushed_from })
  }

  Picture {
    name: Name.of(@name) else "Egg",
    palette: @palette,
    floor: floor_of(lines, @pins, shape: @shape),
  }
}
