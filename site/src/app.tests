// The page as a whole. The tests of each thing that a doodler does are in page_tests/.
import test_tabs { becomes_true, open_tab }
import ./page_tests/doodler {
  choose, download, draw, extent, is_near, line_count, open_bare, shelf_names, shown_paint,
  shown_path,
}

with test_tabs

test "a first picture is made and saved as README.md shows" {
  set_time_limit(120s)
  tab = open_tab("/")
  expect becomes_true(2s, () => line_count(tab) > 0)
  choose(tab, "New", "Bare floor")
  draw(tab, [(6400, 1000), (6400, 6200)])
  draw(tab, [(3000, 3600), (9000, 3600)])
  expect [1, 2].map(n => shown_paint(tab, n)) == ["#e4502e", "#f5a623"]
  expect is_near(extent(tab, 2).right, 9000) and extent(tab, 1).right > 9100

  svg = download(tab, "SVG, in color").utf8_lossy()
  expect tab.downloads().map(file => file.name) == ["Picture 1.svg"]
  expect svg.lines().count(row => row.starts_with("<path ")) == 2
  for n in 1..=2 { expect svg.contains("<path d='{shown_path(tab, n)}'") }
  expect shelf_names(tab) == ["Picture 1*"]
}

test "help opens and closes" {
  tab = open_bare()
  tab.click("Help")
  expect tab.is_visible("Your line makes its own room")
  tab.click("Keep painting")
  expect not tab.is_visible("Your line makes its own room")
}

test "random use doesn't break the page" {
  set_time_limit(120s)
  open_bare().run_random_steps(30)
}
