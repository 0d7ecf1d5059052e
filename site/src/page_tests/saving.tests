import json
import test_tabs { css, open_tab, wait }
import ../art/outline { path_of }
import ../art/pixels { Pixels }
import ../rules/floor { Picture, Shape }
import ../rules/line { Line, Style }
import ../rules/pin { Pin }
import ../rules/point { Point }
import ../rules/samples { level, ring }
import ./doodler {
  choose, download, draw, hold, is_idle, line_count, move_to, open_bare, shelf_names, shown_paint,
  shown_path, store_open,
}

with test_tabs

test "each SVG has the lines that are on the floor, and shows no pins" {
  tab = open_bare()
  expect tab.is_disabled("Save")
  draw(tab, [(4000, 1000), (4000, 3000)])
  draw(tab, [(3000, 2000), (5000, 2000)])
  tab.click("Pin")
  draw(tab, [(8000, 3000)])
  choose(tab, "Palette", "Midnight")
  expect shown_paint(tab, 2) == "#ffc857"
  for choice in ["SVG, in color", "SVG, thin black lines"] { choose(tab, "Save", choice) }

  [painted, pen] = tab.downloads().map(file => file.body.utf8_lossy()) else panic("two files")
  expect painted.contains("<rect width='12800' height='7200' fill='#15172e'/>")
  expect painted.contains(
    "<path d='{shown_path(tab, 1)}' stroke='#ff5d8f' stroke-width='100' data-painted="
  )
  expect painted.contains("<path d='{shown_path(tab, 2)}' stroke='#ffc857' stroke-width='100'/>")
  expect painted.lines().size == 7 and painted.lines()[2].starts_with("<defs>")
  for n in 1..=2 {
    expect pen.contains("<path d='{shown_path(tab, n)}' stroke='#000000' stroke-width='20'/>")
  }

  expect pen.lines().size == 5
}

test "a PNG is 2560 by 1440" {
  tab = open_bare()
  draw(tab, [(4000, 1000)])
  bytes = download(tab, "PNG picture")
  expect bytes[1..4] == "PNG".bytes and bytes.be32(16) == 2560 and bytes.be32(20) == 1440
}

test "a PNG shows each line in its paint and width, on the palette's ground, and no pins" {
  set_time_limit(120s)
  (shape, width, height) = each((Shape.wide, 2560, 1440), (Shape.tall, 1440, 2560))
  lines = [
    Line { ..level(6000, 7000), style: Style { paint: 0, weight: :fine } },
    Line { ..ring(3000, 2000, 600), style: Style { paint: 1, weight: :medium } },
    Line { beads: [Point(1000, 5000)], style: Style { paint: 4, weight: :bold } },
  ]

  tab = open_bare()
  store_open(tab, Picture { shape, lines, pins: [Pin { at: Point(5000, 4000) }] })

  choose(tab, "Palette", "Midnight")
  png = Pixels.of(download(tab, "PNG picture"))
  expect (png.width, png.height) == (width, height)

  // A pixel is five units. The middle of every link is painted, even the one that closes the loop.
  for k, paint in ["#ff5d8fff", "#ffc857ff", "#b388ffff"] {
    for i, bead in lines[k].beads {
      next = lines[k].beads[lines[k].after(i)]
      expect png.color_at((bead.x + next.x) / 10, (bead.y + next.y) / 10) == paint
    }
  }

  // The fine line is 30 wide, and the bold dot is 100.
  expect List.filled_by(40, i => png.color_at(1300, 1380 + i)).count(color => color == "#ff5d8fff")
    == 6
  expect List.filled_by(40, i => png.color_at(200, 980 + i)).count(color => color != "#15172eff")
    == 20

  // The ground shows in the corners, inside the loop, and where the pin is.
  for (x, y) in [(0, 0), (width - 1, height - 1), (600, 400), (1000, 800)] {
    expect png.color_at(x, y) == "#15172eff"
  }
}

test "lines, pins and the palette outlast a reload, and so does an undo" {
  tab = open_bare()
  tab.click("Pin")
  draw(tab, [(8000, 3000)])
  tab.click("Brush")
  draw(tab, [(4000, 1000), (4000, 3000)])
  kept = shown_path(tab, 1)
  choose(tab, "Palette", "Lagoon")
  tab.reload()
  expect shown_path(tab, 1) == kept and shown_paint(tab, 1) == "#ff8a65"
  expect tab.count(css(".pin")) == 1

  draw(tab, [(3000, 2000), (5000, 2000)])
  tab.click("Undo")
  tab.reload()
  expect line_count(tab) == 1 and shown_path(tab, 1) == kept
}

test "two tabs on one picture share it, and one can't undo the other's work" {
  first = open_bare()
  draw(first, [(1000, 1000)])
  second = open_tab("/")
  draw(second, [(2000, 1000)])
  expect line_count(first) == 2 and line_count(second) == 2 and first.is_disabled("Undo")
}

test "a saved picture is checked against the rules before it's shown" {
  tab = open_bare()
  (x, shown) = each((1141, 2), (1140, 0))
  lines = [1000, x].map(at => Line { beads: [Point(at, 500)] })
  tab.store(:local, "picture", json.encode(Picture { shape: :wide, lines, pins: [] }))
  tab.reload()
  expect line_count(tab) == shown
}

test "a saved picture that breaks a rule isn't destroyed by the next stroke" {
  tab = open_bare()
  text = json.encode(Picture { shape: :wide, lines: [level(0, 500), level(0, 600)], pins: [] })
  tab.store(:local, "picture", text)
  tab.reload()
  draw(tab, [(5000, 5000)])
  expect line_count(tab) == 1 and tab.stored(:local, "picture") == text
}

test "whatever is saved that can't be shown is listed as damaged, and stays put when the doodler paints" {
  set_time_limit(120s)
  hook = Line { beads: [Point(0, 0), Point(100, 0), Point(50, 50)] }
  text = each(
    "\{\"shape\":\"wide\",\"lin",
    "\{\"shape\":\"round\",\"lines\":[],\"pins\":[]}",
    json.encode(Picture { shape: :wide, lines: [level(0, 7300)], pins: [] }),
    json.encode(Picture { shape: :wide, lines: [hook], pins: [] }),
    json.encode(Picture {
      shape: :wide,
      lines: [Line { ..level(0, 0), pushed_from: 1801 }],
      pins: [],
    }),
    json.encode(Picture { shape: :wide, lines: [Line { beads: [] }], pins: [] }),
  )
  tab = open_bare()
  tab.store(:local, "picture", text)
  if each(true, false) { tab.reload() }
  wait(500ms)
  expect line_count(tab) == 0 and tab.stored(:local, "picture") == text
  draw(tab, [(5000, 5000)])
  expect line_count(tab) == 1 and tab.stored(:local, "picture") == text
  expect shelf_names(tab) == ["Picture 1*", "Damaged picture"]
}

test "another tab's pin on the end of a stopped brush ends the stroke, and stays" {
  tab = open_bare()
  pins = [Pin { at: Point(7000, 3600) }]
  store_open(tab, Picture { shape: :wide, lines: [], pins })
  hold(tab, [(2000, 3600), (7200, 3600)])
  expect tab.count(css(".stuck")) == 1

  theirs = Picture {
    shape: :wide,
    lines: [level(5800, 3600)],
    pins: pins + [Pin { at: Point(6700, 3600) }],
  }

  store_open(tab, theirs)
  move_to(tab, 5000, 1500)
  tab.pointer_up()
  wait(500ms)
  expect is_idle(tab) and tab.count(css(".pin")) == 2
  expect line_count(tab) == 1 and shown_path(tab, 1) == path_of(theirs.lines[0])
}
