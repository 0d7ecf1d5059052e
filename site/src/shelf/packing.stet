// A picture as the text that the browser keeps. A site gets about five million characters, so each
// bead is packed into four bytes, which is a quarter of what it takes as plain JSON.
import json { Json }
import ../art/artwork { Artwork, Name }
import ../art/theme { Theme }
import ../rules/floor { Floor, Shape }
import ../rules/line { Line, Style }
import ../rules/pin { Pin }
import ../rules/point { Coordinate, Point }

// Milliseconds since 1970, up to the year 9999.
pub const last_stamp = 253_402_300_799_999
pub type Stamp = Int where 0 <= it <= last_stamp

pub data Kept { artwork: Artwork, changed: Stamp }

data PackedLine is Json {
  beads: List<u8>,
  is_closed: Bool,
  style: Style,
  pushed_from: Size? = none,
}

data Packed {
  name: Name,
  theme: Theme,
  changed: Stamp,
  shape: Shape,
  pins: List<Pin>,
  lines: List<PackedLine>,
}

Packed is Json { is_saved = true }

pub fn pack(kept: Kept) -> Text {
  Artwork { name, theme, floor } = kept.artwork
  json.encode(Packed {
    name,
    theme,
    changed: kept.changed,
    shape: floor.shape,
    pins: floor.pins,
    lines: floor.lines.map(pack_line),
  })
}

// Returns none if the text can't be read, or its lines break a rule.
pub fn unpack(text: Str) -> Kept? {
  Packed { name, theme, changed, shape, pins, lines } = try json.try_decode<Packed>(text)
  var unpacked = List<Line>()
  for line in lines { unpacked.push(try unpack_line(line)) }

  Kept { artwork: Artwork { name, theme, floor: try Floor.of(shape, unpacked, pins) }, changed }
}

fn pack_line(line: Line) -> PackedLine {
  var beads = List<u8>()
  for bead in line.beads {
    beads.put_be16(u16(bead.x))
    beads.put_be16(u16(bead.y))
  }

  PackedLine { beads, is_closed: line.is_closed, style: line.style, pushed_from: line.pushed_from }
}

fn unpack_line(line: PackedLine) -> Line? {
  if line.beads.size % 4 != 0 { return none }
  var beads = List<Point>()
  for i in 0..line.beads.size / 4 { beads.push(try bead_at(line.beads, i)) }

  Line { beads, is_closed: line.is_closed, style: line.style, pushed_from: line.pushed_from }
}

fn bead_at(bytes: [u8], index: Size) -> Point? {
  (x, y) = (try bytes.be16(4 * index), try bytes.be16(4 * index + 2))
  Point(try Coordinate.of(x), try Coordinate.of(y))
}
