// Opens an SVG in color again. The file is only ever searched as text, and it's taken only if it's
// just what the page would write for the picture that was found, or wrote before lines were curves.
// So nothing can be hiding in it that would make it look different.
import codec
import json
import ../rules/floor { Floor, Shape }
import ../rules/line { Line, Style, Weight, paint_count }
import ../rules/point { Coordinate, Point }
import ./line_art { Notes, Outline, color_svg_of, svg_of }
import ./palette { Palette }
import ./picture { Name, Picture }

pub table Refusal | text: Str {
  unreadable      | "The browser couldn't read it."
  empty           | "It's empty."
  not_svg         | "It isn't an SVG. Only an “SVG, in color” that this page saved can be opened."
  no_colors       | "It has none of this page's palettes. Only an “SVG, in color” can be opened, and not one of thin black lines."
  cut_short       | "It's cut short, so part of the picture is missing."
  foreign         | "Another program made it or changed it, in a way that this page can't follow."
  breaks_rule     | "Its lines break the rules of the floor. One crosses or crowds another, has a kink or a jump, leaves the floor, or has lost over half its length."
}

// A file from before the shelf has no name in it, and is given `spare_name`.
pub fn read_svg(file: Str, spare_name: Name) -> Picture fails Refusal {
  // The picture that opens is the one that the file shows.
  spec written_in = outline_in(tidied(file))
  claim if succeeds {
    color_svg_of(result, outline: written_in) == tidied(file)
      or svg_of(result.floor, :painted(result.palette, none), outline: written_in) == tidied(file)
  }

  text = tidied(file)
  if text.is_empty() { fail Refusal.empty }
  if not text.contains("<svg") { fail Refusal.not_svg }
  if not text.contains("</svg>") { fail Refusal.cut_short }

  shape = shape_in(text) else fail Refusal.foreign
  palette = palette_in(text) else fail Refusal.no_colors
  lines = lines_in(text, palette) else fail Refusal.foreign
  notes = notes_in(text)
  floor = Floor.of(shape, lines, notes?.pins else []) else fail Refusal.breaks_rule
  if svg_of(floor, :painted(palette, notes), outline: outline_in(text)) != text {
    fail Refusal.foreign
  }

  Picture { name: notes?.name else spare_name, palette, floor }
}

// Editors and mail change these without being asked.
fn tidied(file: Str) -> Text { file.trim().replace("\r\n", "\n") }

// The text between the first `start` and the next `end`.
fn between(text: Str, start: Str, end: Str) -> Text? {
  (inside, rest) = (try text.cut_text(start).1).cut_text(end)
  if rest is none { none } else { inside }
}

fn attribute(tag: Str, name: Str) -> Text? { between(tag, " {name}='", "'") }

fn shape_in(text: Str) -> Shape? {
  Shape.all.first_where(shape => attribute(text, "viewBox") == "0 0 {shape.width} {shape.height}")
}

fn palette_in(text: Str) -> Palette? {
  ground = try attribute(try between(text, "<rect", ">"), "fill")
  Palette.all.first_where(palette => palette.ground == ground)
}

fn notes_in(text: Str) -> Notes? {
  bytes = try codec.from_base64(try between(text, "<desc>", "</desc>"))
  json.try_decode<Notes>(try bytes.utf8())
}

// A file that has only dots and single links is the same either way.
fn outline_in(text: Str) -> Outline {
  paths = text.cut_text("<path ").1 else return :curves
  if paths.has('Q') { :curves } else { :links }
}

fn lines_in(text: Str, palette: Palette) -> List<Line>? {
  var lines = List<Line>()
  for tag in text.split('<') {
    if tag.starts_with("path ") { lines.push(try line_in(tag, palette)) }
  }

  lines
}

fn line_in(tag: Str, palette: Palette) -> Line? {
  path = try attribute(tag, "d")?.strip_prefix("M")
  var beads = List<Point>()
  for place in bead_places(path.strip_suffix("Z") else path) { beads.push(try point_in(place)) }

  Line {
    is_closed: path.ends_with("Z") and beads.size > 1,
    beads,
    style: try style_in(tag, palette),
    pushed_from: painted_length_in(tag),
  }
}

// A curve's beads are its control points, and an open one's ends. A path of links has only beads.
fn bead_places(path: Str) -> List<Str> {
  if not path.has('Q') { return path.split(' ').list() }
  controls = path.split('Q').list()[1..].map(bend => bend.cut(' ').0)
  last = path.cut_last('L').1 else return controls
  [path.cut('L').0] + controls + [last]
}

fn point_in(place: Str) -> Point? {
  (x, y) = place.cut(',')
  Point(try Coordinate.of(try x.to_int()), try Coordinate.of(try y?.to_int()))
}

fn style_in(tag: Str, palette: Palette) -> Style? {
  (color, width) = (try attribute(tag, "stroke"), try attribute(tag, "stroke-width")?.to_int())
  weight = try Weight.all.first_where(it => it.width == width)
  for paint in 0..paint_count {
    if palette.color(paint) == color { return Style { paint, weight } }
  }

  none
}

fn painted_length_in(tag: Str) -> Size? { Size.of(try attribute(tag, "data-painted")?.to_int()) }
