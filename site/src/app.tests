// The page as a whole. The tests of each thing that a doodler does are in page_tests/.
import test_tabs
import ./page_tests/doodler { open_bare }

with test_tabs

test "help opens and closes" {
  tab = open_bare()
  tab.click("Help")
  expect tab.is_visible("Your line makes its own room")
  tab.click("Keep painting")
  expect not tab.is_visible("Your line makes its own room")
}

test "random use doesn't break the page" {
  set_time_limit(120s)
  open_bare().run_random_steps(30)
}
