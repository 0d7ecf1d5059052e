// Turns a line into an SVG path.
import ../rules/line { Line }
import ../rules/point { Point }

// The path is just the line's links, so what's proved of those is true of the picture.
pub fn path_of(line: Line) -> Text {
  var path = ""
  for i, bead in line.beads {
    path.add("{if i == 0 { "M" } else { " " }}{bead.x},{bead.y}")
  }

  // A dot is a closed path with no length, which a round cap draws as a disc.
  if line.is_closed or line.beads.size == 1 { path.add("Z") }
  path
}

expect path_of(Line { beads: [Point(1, 2)] }) == "M1,2Z"
expect path_of(Line { beads: [Point(1, 2), Point(3, 4)] }) == "M1,2 3,4"

expect path_of(Line { beads: [Point(1, 2), Point(3, 4), Point(5, 0)], is_closed: true })
  == "M1,2 3,4 5,0Z"
