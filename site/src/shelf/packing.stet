// A picture as the text that the browser keeps. A site gets about five million characters, so each
// bead is packed into four bytes, which is a quarter of what it takes as plain JSON.
import json { Json }
import ../art/palette { Palette }
import ../art/picture { Name, Picture }
import ../rules/floor { Floor, Shape }
import ../rules/line { Line, Style }
import ../rules/pin { Pin }
import ../rules/point { Coordinate, Point }

// Milliseconds since 1970, up to the year 9999.
pub const last_stamp = 253_402_300_799_999
pub type Stamp = Int where 0 <= it <= last_stamp

pub data Kept { picture: Picture, changed: Stamp }

data PackedLine is Json {
  beads: List<u8>,
  is_closed: Bool,
  style: Style,
  pushed_from: Size? = none,
}

data Packed {
  name: Name,
  palette: Palette,
  changed: Stamp,
  shape: Shape,
  pins: List<Pin>,
  lines: List<PackedLine>,
}

Packed is Json {
  is_saved = true
  palette as "theme"
}

pub fn pack(kept: Kept) -> Text {
  // A picture comes back exactly as it was left.
  claim unpack(result) == kept

  Picture { name, palette, floor } = kept.picture
  packed = Packed {
    name,
    palette,
    changed: kept.changed,
    shape: floor.shape,
    pins: floor.pins,
    lines: floor.lines.map(pack_line),
  }

  text = json.encode(packed)
  prove json.try_decode<Packed>(text) == packed
  text
}

// Returns none if the text can't be read, or its lines break a rule.
pub fn unpack(text: Str) -> Kept? {
  Packed { name, palette, changed, shape, pins, lines } = try json.try_decode<Packed>(text)
  floor = try Floor.of(shape, try unpack_lines(lines), pins)
  Kept { picture: Picture { name, palette, floor }, changed }
}

fn unpack_lines(packed: [PackedLine]) -> List<Line>? {
  claim (result is not none) == every line in packed { unpack_line(line) is not none }
  claim if result is some(lines) {
    lines.size == packed.size and every k in 0..packed.size { unpack_line(packed[k]) == lines[k] }
  }

  var lines = List<Line>()
  for line in packed { lines.push(try unpack_line(line)) }

  lines
}

fn pack_line(line: Line) -> PackedLine {
  claim unpack_line(result) == line

  PackedLine {
    beads: pack_beads(line.beads),
    is_closed: line.is_closed,
    style: line.style,
    pushed_from: line.pushed_from,
  }
}

fn unpack_line(line: PackedLine) -> Line? {
  Line {
    beads: try unpack_beads(line.beads),
    is_closed: line.is_closed,
    style: line.style,
    pushed_from: line.pushed_from,
  }
}

fn pack_beads(beads: [Point]) -> List<u8> {
  claim result.size == 4 * beads.size
    and every i in 0..beads.size { bead_at(result, i) == beads[i] }

  var bytes = List<u8>()
  for bead in beads {
    bytes.put_be16(u16(bead.x))
    bytes.put_be16(u16(bead.y))
  }

  bytes
}

fn unpack_beads(bytes: [u8]) -> List<Point>? {
  claim (result is not none)
    == (bytes.size % 4 == 0 and every i in 0..bytes.size / 4 { bead_at(bytes, i) is not none })
  claim if result is some(beads) {
    beads.size == bytes.size / 4 and every i in 0..beads.size { bead_at(bytes, i) == beads[i] }
  }

  if bytes.size % 4 != 0 { return none }
  var beads = List<Point>()
  for i in 0..bytes.size / 4 { beads.push(try bead_at(bytes, i)) }

  beads
}

fn bead_at(bytes: [u8], index: Size) -> Point? {
  (x, y) = (try bytes.be16(4 * index), try bytes.be16(4 * index + 2))
  Point(try Coordinate.of(x), try Coordinate.of(y))
}
