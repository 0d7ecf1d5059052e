// A first visit, and starting another picture with New.
import test_tabs { becomes_true, css, open_blank_tab, open_tab, wait }
import ./doodler {
  choose, draw, extent, is_near, lay_stripes, line_count, open_bare, scene, shelf_keys, shown_paint,
}

with test_tabs

test "a first visit paints a pattern, until the doodler takes over" {
  tab = open_tab("/")
  expect becomes_true(2s, () => line_count(tab) >= 3)
  draw(tab, [(1000, 6500), (3000, 6500)])
  count = line_count(tab)
  wait(1s)
  expect line_count(tab) == count and is_near(extent(tab, count).right, 3000)
}

test "a new floor isn't a step to undo, and the last picture stays as it was" {
  tab = open_bare()
  draw(tab, [(1000, 6500), (3000, 6500)])
  mine = scene(tab)
  choose(tab, "New", "Rock garden")
  expect becomes_true(5s, () => line_count(tab) >= 2) and tab.count(css(".pin")) == 3
  expect tab.is_disabled("Undo") and tab.is_disabled("Redo")
  expect scene(open_tab("/")) == mine
}

test "an untouched floor outlasts a reload, but isn't kept" {
  set_time_limit(120s)
  tab = open_bare()
  lay_stripes(tab)
  stripes = scene(tab)
  tab.reload()
  expect scene(tab) == stripes
  choose(tab, "New", "Bare floor")
  expect shelf_keys(tab) == []
}

test "a stroke, a pin or a palette keeps a new floor, and the next takes its palette" {
  set_time_limit(120s)
  tab = open_bare()
  choose(tab, "Palette", "Playroom")
  expect shelf_keys(tab) == []
  choose(tab, "Palette", "Midnight")
  for tool in ["Pin", "Brush"] {
    choose(tab, "New", "Bare floor")
    tab.click(tool)
    draw(tab, [(1000, 1000)])
  }

  expect shelf_keys(tab).size == 3 and shown_paint(tab, 1) == "#ff5d8f"
}

test "a phone gets a tall floor, which fits and takes a stroke where it's drawn" {
  tab = open_blank_tab()
  tab.resize(360, 740)
  tab.visit("/")
  draw(tab, [(6000, 9000), (6000, 12_000)])
  expect tab.attribute(css(".floor"), "viewBox") == "0 0 7200 12800"
  expect is_near(extent(tab, line_count(tab)).bottom, 12_000)
  expect not tab.overflows_horizontally(css("html"))
}
