// Removing lines.
import test_tabs
import ./doodler { draw, extent, is_near, line_count, open_bare }

with test_tabs

test "the eraser takes the line that it's on, and nothing from bare floor" {
  tab = open_bare()
  draw(tab, [(2000, 1000), (4000, 1000)])
  draw(tab, [(2000, 2000), (4000, 2000)])
  tab.click("Eraser")
  draw(tab, [(3000, 1500)])
  expect line_count(tab) == 2
  draw(tab, [(3000, 1050)])
  expect line_count(tab) == 1 and is_near(extent(tab, 1).top, 2000)
}
