// A shelf with many large pictures on it.
import test_tabs { becomes_true, css, open_blank_tab, wait }
import ../art/line_art { color_svg_of }
import ../art/palette { Palette }
import ../art/picture { Picture }
import ../rules/line { Line, Style, paint_count }
import ../rules/point { Point }
import ../rules/samples { floor_of }
import ../shelf/packing { Kept, pack }
import ./doodler { choose, draw, line_count, open_picture, shelf_texts }

with test_tabs

// About 8,000 beads. Fifty random strokes right across the floor make about 5,500.
fn crowded(number: Size) -> Picture {
  lines = List.filled_by(48, row => Line {
    beads: List.filled_by(170, i => Point(200 + number + 71 * i, 100 + 141 * row)),
    style: Style { paint: (row + number) % paint_count },
    pushed_from: 12_000 + row,
  })

  floor = floor_of(lines)
  Picture { name: "Floor {number}", palette: Palette.all[number % Palette.all.size], floor }
}

test "thirty crowded floors each open as they were, and one that's damaged leaves the others working" {
  set_time_limit(300s)
  pictures = List.filled_by(30, i => crowded(i))
  tab = open_blank_tab()
  for i, picture in pictures {
    tab.store(:local, "picture/{i}", pack(Kept { picture, changed: i }))
  }

  tab.visit("/")
  expect tab.texts(css("hgroup p")) == ["Floor 29"]
  tab.store(
    :local,
    "picture/29",
    tab.stored(:local, "picture/29")?.replace("12047", "32047"),
    is_heard: false,
  )
  kept = shelf_texts(tab)
  tab.reload()
  tab.click("Pictures")
  expect tab.texts(css(".name")) == List.filled_by(29, i => "Floor {28 - i}") + ["Damaged picture"]
  tab.click("Close")

  for i in 0..29 {
    open_picture(tab, "Floor {i}")
    choose(tab, "Save", "SVG, in color")
    wait(200ms)
  }

  expect tab.downloads().map(file => file.text()) == pictures[..29].map(color_svg_of)
  expect shelf_texts(tab) == kept
  draw(tab, [(6000, 7100)])
  expect becomes_true(5s, () => line_count(tab) == 49) and tab.count(css(".unkept")) == 0
}
