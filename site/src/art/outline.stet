// Turns a line into an SVG path.
import ../rules/bend { Bend, Halves }
import ../rules/line { Line }
import ../rules/point { Point }

// Every bead is in the path, as an end or as a bend's control point, so a file can be read back.
pub fn path_of(line: Line) -> Text {
  // A dot or a single link has nothing to round.
  if line.beads.size < 3 { return links_path_of(line) }

  last = line.beads.size - 1
  var path = "M{text_of(Bend.at(line, 0).start())}"
  for i in 0..=last {
    bend = Bend.at(line, i)
    if line.is_closed or 0 < i < last {
      path.add("Q{bend.bead.x},{bend.bead.y} {text_of(bend.end())}")
    } else {
      path.add("L{text_of(bend.end())}")
    }
  }

  if line.is_closed { path.add("Z") }
  path
}

fn text_of(place: Halves) -> Text {
  "{place.x / 2}{half_in(place.x)},{place.y / 2}{half_in(place.y)}"
}

fn half_in(halves: Size) -> Str {
  if halves % 2 == 1 { ".5" } else { "" }
}

// Just the line's links, which is how files were written before lines were curves.
pub fn links_path_of(line: Line) -> Text {
  var path = ""
  for i, bead in line.beads {
    path.add("{if i == 0 { "M" } else { " " }}{bead.x},{bead.y}")
  }

  // A dot is a closed path with no length, which a round cap draws as a disc.
  if line.is_closed or line.beads.size == 1 { path.add("Z") }
  path
}

expect path_of(Line { beads: [Point(1, 2)] }) == "M1,2Z"
expect path_of(Line { beads: [Point(1, 2), Point(3, 4)] }) == "M1,2 3,4"

expect path_of(Line { beads: [Point(0, 2), Point(1, 4), Point(5, 7)] })
  == "M0,2L0.5,3Q1,4 3,5.5L5,7"

expect path_of(Line { beads: [Point(1, 2), Point(3, 4), Point(6, 0)], is_closed: true })
  == "M3.5,1Q1,2 2,3Q3,4 4.5,2Q6,0 3.5,1Z"

expect links_path_of(Line { beads: [Point(1, 2), Point(3, 4), Point(5, 0)], is_closed: true })
  == "M1,2 3,4 5,0Z"
