// The files that Save downloads. curving.tests checks the curves in them.
import test_tabs
import ../art/pixels { Pixels }
import ../paint/vector { Vector }
import ../rules/floor { Shape }
import ../rules/line { Line, Style }
import ../rules/pin { Pin }
import ../rules/point { Point }
import ../rules/samples { floor_of, level, ring }
import ./doodler { choose, download, draw, open_bare, shown_paint, shown_path, store_open }

with test_tabs

test "each SVG has the lines that are on the floor, and shows no pins" {
  tab = open_bare()
  expect tab.is_disabled("Save")
  draw(tab, [(4000, 1000), (4000, 3000)])
  draw(tab, [(3000, 2000), (5000, 2000)])
  tab.click("Pin")
  draw(tab, [(8000, 3000)])
  choose(tab, "Palette", "Midnight")
  expect shown_paint(tab, 2) == "#ffc857"
  for choice in ["SVG, in color", "SVG, thin black lines"] { choose(tab, "Save", choice) }

  [painted, pen] = tab.downloads().map(file => file.body.utf8_lossy()) else panic("two files")
  expect painted.contains("<rect width='12800' height='7200' fill='#15172e'/>")
  expect painted.contains(
    "<path d='{shown_path(tab, 1)}' stroke='#ff5d8f' stroke-width='100' data-painted="
  )
  expect painted.contains("<path d='{shown_path(tab, 2)}' stroke='#ffc857' stroke-width='100'/>")
  expect painted.lines().size == 7 and painted.lines()[2].starts_with("<defs>")
  for n in 1..=2 {
    expect pen.contains("<path d='{shown_path(tab, n)}' stroke='#000000' stroke-width='20'/>")
  }

  expect pen.lines().size == 5
}

test "a PNG is 2560 by 1440" {
  tab = open_bare()
  draw(tab, [(4000, 1000)])
  bytes = download(tab, "PNG picture")
  expect bytes[1..4] == "PNG".bytes and bytes.be32(16) == 2560 and bytes.be32(20) == 1440
}

test "a PNG shows each line in its paint and width, on the palette's ground, and no pins" {
  set_time_limit(120s)
  (shape, width, height) = each((Shape.wide, 2560, 1440), (Shape.tall, 1440, 2560))
  lines = [
    Line { ..level(6000, 7000), style: Style { paint: 0, weight: :fine } },
    Line { ..ring(Vector(3000.0, 2000.0), 600.0), style: Style { paint: 1, weight: :medium } },
    Line { beads: [Point(1000, 5000)], style: Style { paint: 4, weight: :bold } },
  ]

  tab = open_bare()
  store_open(tab, floor_of(lines, [Pin { at: Point(5000, 4000) }], shape: shape))

  choose(tab, "Palette", "Midnight")
  png = Pixels.of(download(tab, "PNG picture"))
  expect (png.width, png.height) == (width, height)

  // A pixel is five units. The middle of every link is painted, even the one that closes the loop.
  for k, paint in ["#ff5d8fff", "#ffc857ff", "#b388ffff"] {
    for i, bead in lines[k].beads {
      next = lines[k].beads[lines[k].after(i)]
      expect png.color_at((bead.x + next.x) / 10, (bead.y + next.y) / 10) == paint
    }
  }

  // The fine line is 30 wide, and the bold dot is 100.
  expect List.filled_by(40, i => png.color_at(1300, 1380 + i)).count(color => color == "#ff5d8fff")
    == 6
  expect List.filled_by(40, i => png.color_at(200, 980 + i)).count(color => color != "#15172eff")
    == 20

  // The ground shows in the corners, inside the loop, and where the pin is.
  for (x, y) in [(0, 0), (width - 1, height - 1), (600, 400), (1000, 800)] {
    expect png.color_at(x, y) == "#15172eff"
  }
}
