// Reads the PNGs that a canvas writes, so that a test can look at one.
import gzip

// Each pixel is four bytes: red, green, blue and opacity.
pub type Pixels { pub readonly width: Int, pub readonly height: Int, bytes: List<u8> }

pub fn Pixels.of(png: [u8]) -> Pixels {
  (width, height) = (number_at(png, 16), number_at(png, 20))

  // It's a PNG with eight bits to each of four channels, and isn't interlaced.
  expect png[1..4] == "PNG".bytes and png[24..29] == [8, 6, 0, 0, 0]

  row_size = 4 * width
  rows = gzip.decompress(image_data(png), max_output: (row_size + 1) * height, format: :zlib)
  var bytes = List.filled(row_size * height, u8(0))
  for y in 0..height {
    (filter, start) = (rows[y * (row_size + 1)], y * row_size)
    for at in start..start + row_size {
      left = if at >= start + 4 { Int(bytes[at - 4]) } else { 0 }
      above = if y > 0 { Int(bytes[at - row_size]) } else { 0 }
      corner = if y > 0 and at >= start + 4 { Int(bytes[at - row_size - 4]) } else { 0 }
      bytes[at] = u8.wrap(rows[at + y + 1] + predicted(filter, left, above, corner))
    }
  }

  Pixels { width, height, bytes }
}

// The color as CSS writes it, with its opacity.
pub fn Pixels.color_at(self, x: Int, y: Int) -> Text {
  "#{number_at(@bytes, 4 * (y * @width + x)).hex(8)}"
}

fn number_at(bytes: [u8], at: Int) -> Int { Int(bytes.be32(at) else panic("the PNG is cut short")) }

fn image_data(png: [u8]) -> List<u8> {
  var joined = List<u8>(), at = 8
  while at < png.size {
    size = number_at(png, at)
    if png[at + 4..at + 8] == "IDAT".bytes { joined.extend(png[at + 8..at + 8 + size]) }
    at += size + 12
  }

  joined
}

// A row holds each byte's difference from a guess, and its filter says which guess.
fn predicted(filter: u8, left: Int, above: Int, corner: Int) -> Int {
  match filter {
    0 => 0
    1 => left
    2 => above
    3 => (left + above) / 2
    else => [left, above, corner].min_by(near => (left + above - corner - near).abs()) else 0
  }
}
