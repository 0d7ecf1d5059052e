import test_tabs { open_tab }
import ../art/outline { path_of }
import ../rules/line { Line }
import ../rules/point { Point }
import ./doodler {
  draw, extent, is_hint_usual, is_near, line_count, open_bare, shown_length, shown_path,
}

with test_tabs

test "a line that's pushed on its end makes room, and keeps half its length" {
  tab = open_bare()
  draw(tab, [(4000, 3600), (7000, 3600)])
  draw(tab, [(2000, 3600), (8000, 3600)])
  expect is_near(extent(tab, 2).right, 8000) and is_hint_usual(tab)
  expect shown_length(tab, 1) >= 1500.0
}

type Interlude = reload | undo_and_redo | other_tab | eraser

// If the painted length were forgotten in between, the second push would leave about 1200.
test "a line's painted length outlasts whatever comes between two pushes" {
  set_time_limit(120s)
  var tab = open_bare()
  draw(tab, [(4000, 3600), (7000, 3600)])
  other = open_tab("/")
  draw(tab, [(2000, 3600), (4850, 3600)])
  expect shown_length(tab, 1) < 2100.0
  match each(Interlude.all) {
    :reload => tab.reload()
    :undo_and_redo => for button in ["Undo", "Redo"] { tab.click(button) }
    :other_tab => tab = other
    :eraser => {
      tab.click("Eraser")
      draw(tab, [(3000, 3600)])
      expect line_count(tab) == 1
      tab.click("Brush")
    }
  }

  draw(tab, [(9000, 3600), (6000, 3600)])
  expect is_near(extent(tab, line_count(tab)).left, 6000) and is_hint_usual(tab)
  expect shown_length(tab, 1) >= 1500.0
}

// A level line, as the page saved it before lines had a painted length.
fn old_line(places: [Int], paint: Int) -> Text {
  beads = places.map(x => `{"x":` + "{x}" + `,"y":3600}`).join(",")
  `{"beads":[` + beads + `],"is_closed":false,"style":{"paint":` + "{paint}" + `,"weight":"bold"}}`
}

test "a floor that was saved with a stub opens as it was, and the stub counts as painted so" {
  stub = [8165, 8211, 8257, 8311, 8357, 8403, 8457, 8503, 8549]
  stroke = List.filled_by(76, i => 2000 + 80 * i)
  lines = "{old_line(stub, 0)},{old_line(stroke, 1)}"
  tab = open_bare()
  tab.store(:local, "picture", `{"shape":"wide","lines":[` + lines + `],"pins":[]}`)
  tab.reload()
  expect line_count(tab) == 2
  expect shown_path(tab, 1) == path_of(Line { beads: stub.map(x => Point(x, 3600)) })
  expect shown_path(tab, 2) == path_of(Line { beads: stroke.map(x => Point(x, 3600)) })

  draw(tab, [(10_000, 3600), (3000, 3600)])
  expect is_near(extent(tab, 3).left, 3000) and is_hint_usual(tab)
  expect shown_length(tab, 1) >= 192.0 and shown_length(tab, 2) >= 3000.0
}
