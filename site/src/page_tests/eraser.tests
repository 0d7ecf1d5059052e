// Removing lines.
import test_tabs { BrowserTab, css, wait }
import ./doodler { draw, extent, flick, is_near, line_count, move_to, open_bare, shown_path }

with test_tabs

test "the eraser takes the line that it's on, and nothing from bare floor" {
  tab = open_bare()
  draw(tab, [(2000, 1000), (4000, 1000)])
  draw(tab, [(2000, 2000), (4000, 2000)])
  tab.click("Eraser")
  draw(tab, [(3000, 1500)])
  expect line_count(tab) == 2
  draw(tab, [(3000, 1050)])
  expect line_count(tab) == 1 and is_near(extent(tab, 1).top, 2000)
}

// Whether each line is faded.
fn fading(tab: BrowserTab) -> List<Bool> {
  List.filled_by(line_count(tab), i => tab.count(css(".doomed:nth-of-type({i + 1})")) == 1)
}

test "the line that would go fades first, and two quick clicks are two erasings to undo" {
  tab = open_bare()
  for x in [5000, 5240] { draw(tab, [(x, 2000), (x, 5000)]) }
  paths = [1, 2].map(n => shown_path(tab, n))
  tab.click("Eraser")
  move_to(tab, 5100, 3500)
  expect fading(tab) == [true, false]
  move_to(tab, 4700, 3500)
  expect fading(tab) == [false, false]

  for _ in 0..2 {
    flick(tab, (5110, 3500), (5110, 3500))
    wait(150ms)
  }

  expect line_count(tab) == 0
  tab.click("Undo")
  expect line_count(tab) == 1 and shown_path(tab, 1) == paths[1]
  tab.click("Undo")
  expect line_count(tab) == 2 and [1, 2].map(n => shown_path(tab, n)) == paths
}
