import test_tabs { css, wait }
import ./doodler { extent, hold, is_near, open_bare, point, stripe_count }

with test_tabs

test "Space and an arrow paint a line, and shortcuts undo and redo it" {
  tab = open_bare()
  tab.focus(css(".floor"))
  tab.key_down("space")
  tab.key_down("right")
  wait(1s)
  tab.key_up("space")
  wait(500ms)
  tab.key_up("right")
  box = extent(tab, 1)
  expect (box.left, box.top, box.bottom) == (6400, 3600, 3600) and 8500 < box.right < 8700
  tab.press("ctrl+z")
  expect stripe_count(tab) == 0
  tab.press("ctrl+shift+z")
  expect extent(tab, 1) == box
}

test "a stroke goes on through a change of tool, and a redo that has nothing to do" {
  tab = open_bare()
  hold(tab, [(2000, 1000), (3000, 1000)])
  tab.press("p")
  tab.press("ctrl+shift+z")
  point(tab, 5000, 1000)
  tab.pointer_up()
  wait(300ms)
  expect is_near(extent(tab, 1).right, 5000) and tab.count(css(".pin")) == 0
  expect tab.attribute("Pin", "aria-pressed") == "true"
}

test "help opens and closes" {
  tab = open_bare()
  tab.click("Help")
  expect tab.is_visible("Your line makes its own room")
  tab.click("Keep painting")
  expect not tab.is_visible("Your line makes its own room")
}

test "random use doesn't break the page" {
  set_time_limit(120s)
  open_bare().run_random_steps(30)
}
