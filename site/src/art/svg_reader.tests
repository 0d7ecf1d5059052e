import ../rules/floor { read_floor }
import ../rules/pin { Pin }
import ./any_picture { Recipe }
import ./old_saves { old_floor, svg_before_curves, svg_before_shelf }

fn old_picture() -> Picture {
  floor = read_floor(old_floor)?.checked() else panic("the old floor is legal")
  Picture { name: `Tom & "Jo" <b>`, palette: :midnight, floor }
}

test "any picture comes back from its file, in curves or in links" (
  recipe: Recipe,
  outline: Outline,
) {
  picture = recipe.picture()
  expect read_svg(color_svg_of(picture, outline: outline), "Spare") == picture
}

test "no name shows in the file's markup, and each comes back" {
  name: Name = each("</desc><script>alert(1)</script>", "\u{1}\u{ffff}\r\n", " ]]> &amp; '🥚' ")
  picture = Picture { ..old_picture(), name }
  file = color_svg_of(picture)
  expect read_svg(file, "Spare") == picture
  expect file.bytes.count(byte => byte == '<') == 10 and not file.has('&')
}

test "a file of links has only its notes and its painted lengths more than it had before the shelf" {
  lines = color_svg_of(old_picture(), outline: :links).replace(" data-painted='600'", "").lines()
  expect lines.filter(line => not line.starts_with("<defs>")) == svg_before_shelf.lines()
}

test "a file from before lines were curves is the same picture" {
  expect read_svg(svg_before_curves, "Spare") == old_picture()
}

test "a file from before the shelf has its palette, no pins, and lines as long as they were painted" {
  was = old_picture().floor
  opened = read_svg(svg_before_shelf, "Spare")
  expect opened.name == "Spare" and opened.palette == :midnight and opened.floor.pins == List<Pin>()
  expect opened.floor.lines == was.lines.map(line => Line { ..line, pushed_from: none })
}

test "a file that's had its line endings changed is the same picture" {
  expect read_svg(color_svg_of(old_picture()).replace("\n", "\r\n") + "\r\n", "Spare")
    == old_picture()
}

test "a file that's had a line deleted opens without it, and the others keep their painted lengths" {
  gone = each(0..3)
  var rows = color_svg_of(old_picture()).lines(), expected = old_picture()
  _ = rows.remove(4 + gone)
  expected.floor.remove_line(gone)
  expect read_svg(rows.join("\n"), "Spare") == expected
}

test "other kinds of file are refused, each with its reason" {
  whole = color_svg_of(old_picture())
  expect read_svg(" \n", "Spare") fails Refusal.empty
  expect read_svg(old_floor, "Spare") fails Refusal.not_svg
  expect read_svg(svg_of(old_picture().floor, :pen), "Spare") fails Refusal.no_colors
  expect read_svg(`<svg viewBox="0 0 9 9"></svg>`, "Spare") fails Refusal.foreign
  for size in 4..whole.size {
    expect read_svg(whole[..size], "Spare") fails Refusal.cut_short
  }
}

test "a file whose lines break a rule is refused" {
  (part, edited) = each(
    (
      "</svg>",
      "<path d='M4200,3500 4200,3600 4200,3700' stroke='#ff5d8f' stroke-width='30'/>\n</svg>",
    ),
    ("</svg>", "<path d='M4200,0 4200,7000' stroke='#ff5d8f' stroke-width='30'/>\n</svg>"),
    ("M4700,3600Z", "M4673,3600Z"),
    ("M4700,3600Z", "M4700,7201Z"),
    ("4533,3600'", "4533,3600Z'"),
    ("4225,3600", "4225,3700"),
    ("Z' stroke='#ffc857'", "' stroke='#ffc857'"),
    ("'600'", "'1067'"),
  )
  expect read_svg(
    color_svg_of(old_picture(), outline: each(Outline.all)).replace(part, edited),
    "Spare",
  ) fails Refusal.breaks_rule
}

test "a file with anything else that could change its look is refused" {
  (part, edited) = each(
    ("</svg>", "<circle r='900' fill='red'/></svg>"),
    ("</svg>", "<script>alert(1)</script></svg>"),
    ("</svg>", "<image href='https://example.com/a.png'/></svg>"),
    ("<path d='M4700", "<path transform='scale(2)' d='M4700"),
    (
      "<path d='M4700,3600Z' stroke='#4ce0b3' stroke-width='64'/>",
      "<!--<path d='M4700,3600Z' stroke='#4ce0b3' stroke-width='64'/>-->",
    ),
    ("fill='none'", "fill='black'"),
    ("#4ce0b3", "#4ce0b4"),
    ("'64'", "'65'"),
    ("M4700,3600Z", "M4700,3600"),
    ("<desc>", "<desc>AAAA"),
    ("'600'", "'-1'"),
  )
  file = color_svg_of(old_picture(), outline: each(Outline.all))
  expect read_svg(file.replace(part, edited), "Spare") fails Refusal.foreign
}

test "a file whose curves aren't the page's own is refused" {
  (part, edited) = each(
    ("4115.5,3600", "4115.5,3000"),
    ("Q4153,3600", "Q4153,3601"),
    ("Q4153,3600", "Q4153.5,3600"),
    ("Q4153,3600 ", "Q"),
    ("M7193,2930.5", "M7207,2968"),
    ("L4533,3600", ""),
  )
  expect read_svg(color_svg_of(old_picture()).replace(part, edited), "Spare") fails Refusal.foreign
}

test "a file that's had a bend replaced by a straight piece or a gap has a jump in its line" {
  file = color_svg_of(old_picture()).replace("Q4153,3600 ", each("L4153,3600 ", "M4153,3600 "))
  expect read_svg(file, "Spare") fails Refusal.breaks_rule
}

type Digit = u8 where '0' <= it <= '9'

test "whichever digit of a file is changed, it opens as it now is, or is refused" (
  at: u16,
  digit: Digit,
) {
  var bytes = color_svg_of(old_picture()).into_bytes()
  places = List.filled_by(bytes.size, i => i).filter(i => bytes[i].is_digit())
  bytes[places[Int(at) % places.size]] = digit
  edited = bytes.utf8_lossy()
  opened = read_svg(edited, "Spare") catch _ { return }
  expect color_svg_of(opened) == edited
}
