// A line that's pushed keeps half of its painted length.
import test_tabs { open_tab }
import ./doodler { draw, extent, is_hint_usual, is_near, line_count, open_bare, shown_length }

with test_tabs

test "a line that's pushed on its end makes room, and keeps half its length" {
  tab = open_bare()
  draw(tab, [(4000, 3600), (7000, 3600)])
  draw(tab, [(2000, 3600), (8000, 3600)])
  expect is_near(extent(tab, 2).right, 8000) and is_hint_usual(tab)
  expect shown_length(tab, 1) >= 1500.0
}

type Interlude = reload | undo_and_redo | other_tab | eraser

// If the painted length were forgotten in between, the second push would leave about 1200.
test "a line's painted length outlasts whatever comes between two pushes" {
  set_time_limit(120s)
  var tab = open_bare()
  draw(tab, [(4000, 3600), (7000, 3600)])
  other = open_tab("/")
  draw(tab, [(2000, 3600), (4850, 3600)])
  expect shown_length(tab, 1) < 2100.0
  match each(Interlude.all) {
    :reload => tab.reload()
    :undo_and_redo => for button in ["Undo", "Redo"] { tab.click(button) }
    :other_tab => tab = other
    :eraser => {
      tab.click("Eraser")
      draw(tab, [(3000, 3600)])
      expect line_count(tab) == 1
      tab.click("Brush")
    }
  }

  draw(tab, [(9000, 3600), (6000, 3600)])
  expect is_near(extent(tab, line_count(tab)).left, 6000) and is_hint_usual(tab)
  expect shown_length(tab, 1) >= 1500.0
}
