import test_tabs { becomes_true, css, open_blank_tab, open_tab, wait }
import ./doodler { draw, extent, is_near, open_bare, stripe, stripe_count }

with test_tabs

test "a first visit paints a pattern, until the doodler takes over" {
  tab = open_tab("/")
  expect becomes_true(2s, () => stripe_count(tab) >= 3)
  draw(tab, [(1000, 6500), (3000, 6500)])
  count = stripe_count(tab)
  wait(1s)
  expect stripe_count(tab) == count and is_near(extent(tab, count).right, 3000)
}

test "a new floor is one step to undo, even while its pattern is being painted" {
  tab = open_bare()
  draw(tab, [(1000, 6500), (3000, 6500)])
  mine = stripe(tab, 1)
  tab.click("New")
  tab.click("Rock garden")
  expect becomes_true(5s, () => stripe_count(tab) >= 2) and tab.count(css(".pin")) == 3
  tab.click("Undo")
  wait(500ms)
  expect stripe_count(tab) == 1 and stripe(tab, 1) == mine and tab.count(css(".pin")) == 0
}

test "a phone gets a tall floor, which fits and takes a stroke where it's drawn" {
  tab = open_blank_tab()
  tab.resize(360, 740)
  tab.visit("/")
  draw(tab, [(6000, 9000), (6000, 12_000)])
  expect tab.attribute(css(".floor"), "viewBox") == "0 0 7200 12800"
  expect is_near(extent(tab, stripe_count(tab)).bottom, 12_000)
  expect not tab.overflows_horizontally(css("html"))
}
