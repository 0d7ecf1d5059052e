// The one floor that the page kept before it had a shelf, which is under the key "picture".
import json
import test_tabs { BrowserTab, open_blank_tab, open_tab, wait }
import ../art/old_saves { old_floor, old_lines, old_palette }
import ../art/outline { path_of }
import ../rules/floor { UncheckedFloor }
import ../rules/line { Line }
import ../rules/point { Point }
import ../rules/samples { level }
import ./doodler {
  delete_picture, draw, extent, is_hint_usual, is_near, line_count, open_bare, open_key, scene,
  shelf_keys, shelf_names, shown_length, shown_path, stored_open,
}

with test_tabs

fn open_old() -> BrowserTab {
  tab = open_blank_tab()
  tab.store(:local, "picture", old_floor)
  tab.store(:local, "theme", old_palette)
  tab.visit("/")
  tab
}

test "the floor from before the shelf becomes the first picture, once, until it's deleted" {
  set_time_limit(120s)
  tab = open_old()
  for _ in 0..3 {
    expect scene(tab)[2..] == old_lines + ["translate(10000 1000)", "181"]
    expect shelf_keys(tab) == [open_key(tab)]
    tab.reload()
  }

  expect stored_open(tab).floor.lines[0].pushed_from == 600 and shelf_names(tab) == ["Picture 1*"]

  delete_picture(tab, "Picture 1")
  tab.reload()
  expect line_count(tab) == 0 and shelf_keys(open_tab("/")) == []
}

test "a floor that a build from before the shelf saves later is another picture" {
  set_time_limit(120s)
  tab = open_old()
  draw(tab, [(1000, 1000)])
  mine = scene(tab)
  tab.store(:local, "picture", old_floor.replace("4700", "4800"))
  tab.reload()
  expect scene(tab) == mine and shelf_keys(tab).size == 2
  expect shown_path(open_tab("/"), 3) == "M4800,3600Z"
}

test "the floor from before the shelf opens, and stays, when there's no room to move it" {
  set_time_limit(120s)
  tab = open_blank_tab()
  tab.store(:local, "picture", old_floor)
  tab.store(:local, "theme", old_palette)
  tab.set_storage_full(true)
  tab.visit("/")
  expect scene(tab)[2..11] == old_lines and shelf_names(tab) == ["Picture 1*"]
  expect tab.stored(:local, "picture") == old_floor

  tab.set_storage_full(false)
  draw(tab, [(1000, 1000)])
  tab.reload()
  expect line_count(tab) == 4 and shelf_names(tab) == ["Picture 1*"]
}

test "a floor from before the shelf is checked against the rules before it's shown" {
  tab = open_bare()
  (x, shown) = each((1141, 2), (1140, 0))
  lines = [1000, x].map(at => Line { beads: [Point(at, 500)] })
  tab.store(:local, "picture", json.encode(UncheckedFloor { shape: :wide, lines, pins: [] }))
  tab.reload()
  expect line_count(tab) == shown
}

test "a floor from before the shelf that breaks a rule isn't destroyed by the next stroke" {
  tab = open_bare()
  text =
    json.encode(UncheckedFloor { shape: :wide, lines: [level(0, 500), level(0, 600)], pins: [] })
  tab.store(:local, "picture", text)
  tab.reload()
  draw(tab, [(5000, 5000)])
  expect line_count(tab) == 1 and tab.stored(:local, "picture") == text
}

test "whatever is under the key from before the shelf and can't be shown is listed as damaged, and stays put when the doodler paints" {
  set_time_limit(120s)
  hook = Line { beads: [Point(0, 0), Point(100, 0), Point(50, 50)] }
  text = each(
    "\{\"shape\":\"wide\",\"lin",
    "\{\"shape\":\"round\",\"lines\":[],\"pins\":[]}",
    json.encode(UncheckedFloor { shape: :wide, lines: [level(0, 7300)], pins: [] }),
    json.encode(UncheckedFloor { shape: :wide, lines: [hook], pins: [] }),
    json.encode(UncheckedFloor {
      shape: :wide,
      lines: [Line { ..level(0, 0), pushed_from: 1801 }],
      pins: [],
    }),
    json.encode(UncheckedFloor { shape: :wide, lines: [Line { beads: [] }], pins: [] }),
  )
  tab = open_bare()
  tab.store(:local, "picture", text)
  if each(true, false) { tab.reload() }
  wait(500ms)
  expect line_count(tab) == 0 and tab.stored(:local, "picture") == text
  draw(tab, [(5000, 5000)])
  expect line_count(tab) == 1 and tab.stored(:local, "picture") == text
  expect shelf_names(tab) == ["Picture 1*", "Damaged picture"]
}

// A level line, as the page saved it before lines had a painted length.
fn old_line(places: [Int], paint: Int) -> Text {
  beads = places.map(x => `{"x":` + "{x}" + `,"y":3600}`).join(",")
  `{"beads":[` + beads + `],"is_closed":false,"style":{"paint":` + "{paint}" + `,"weight":"bold"}}`
}

test "a floor from before painted lengths opens as it was, and its worn line counts as painted so" {
  worn = [8165, 8211, 8257, 8311, 8357, 8403, 8457, 8503, 8549]
  stroke = List.filled_by(76, i => 2000 + 80 * i)
  lines = "{old_line(worn, 0)},{old_line(stroke, 1)}"
  tab = open_bare()
  tab.store(:local, "picture", `{"shape":"wide","lines":[` + lines + `],"pins":[]}`)
  tab.reload()
  expect line_count(tab) == 2
  expect shown_path(tab, 1) == path_of(Line { beads: worn.map(x => Point(x, 3600)) })
  expect shown_path(tab, 2) == path_of(Line { beads: stroke.map(x => Point(x, 3600)) })

  draw(tab, [(10_000, 3600), (3000, 3600)])
  expect is_near(extent(tab, 3).left, 3000) and is_hint_usual(tab)
  expect shown_length(tab, 1) >= 192.0 and shown_length(tab, 2) >= 3000.0
}
