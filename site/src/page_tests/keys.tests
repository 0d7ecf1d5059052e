// Painting with the keyboard, and the shortcuts.
import test_tabs { BrowserTab, css, open_tab, wait }
import ../rules/floor { Shape }
import ../rules/samples { floor_of }
import ./doodler { extent, hold, is_near, line_count, move_to, open_bare, store_open }

with test_tabs

test "Space and an arrow paint a line, and shortcuts undo and redo it" {
  tab = open_bare()
  tab.focus(css(".floor"))
  tab.key_down("space")
  tab.key_down("right")
  wait(1s)
  tab.key_up("space")
  wait(500ms)
  tab.key_up("right")
  box = extent(tab, 1)
  expect (box.left, box.top, box.bottom) == (6400, 3600, 3600) and 8500 < box.right < 8700
  tab.press("ctrl+z")
  expect line_count(tab) == 0
  tab.press("ctrl+shift+z")
  expect extent(tab, 1) == box
}

// Starts a bare floor for a window of this size, and comes back to it, all without the pointer.
fn start_by_keys(tab: BrowserTab, width: Int, height: Int) {
  tab.resize(width, height)
  tab.press_in("New", "enter")
  tab.press("enter")
  tab.focus(css(".floor"))
}

fn steer(tab: BrowserTab, key: Str, time: Duration) {
  tab.key_down(key)
  wait(time)
  tab.key_up(key)
}

test "the keyboard's pin is on the floor, after a wide floor has given way to a tall one" {
  set_time_limit(120s)
  tab = open_tab("/")
  start_by_keys(tab, 1280, 800)
  steer(tab, "right", 3s)
  start_by_keys(tab, 400, 800)
  tab.press("p")
  tab.press("space")
  expect tab.attribute(css(".pin"), "transform") == "translate(7070 3600)"
}

test "the cursor stays on the floor, however that changes its shape" {
  set_time_limit(120s)
  (one, other, key) = each(((1280, 800), (400, 800), "right"), ((400, 800), (1280, 800), "down"))
  tab = open_tab("/")
  start_by_keys(tab, one.0, one.1)
  steer(tab, key, 3s)
  store_open(tab, floor_of([], shape: shape_for(other)))
  expect is_cursor_on_floor(tab)
  steer(tab, if key == "right" { "down" } else { "right" }, 5s)
  store_open(tab, floor_of([], shape: shape_for(one)))
  expect is_cursor_on_floor(tab)
}

fn shape_for(window: (Int, Int)) -> Shape {
  if window.1 > window.0 { :tall } else { :wide }
}

fn is_cursor_on_floor(tab: BrowserTab) -> Bool {
  tab.bounding_box(css(".cursor")).overlaps(tab.bounding_box(css(".floor")))
}

test "a stroke goes on through a change of tool, and a redo that has nothing to do" {
  tab = open_bare()
  hold(tab, [(2000, 1000), (3000, 1000)])
  tab.press("p")
  tab.press("ctrl+shift+z")
  move_to(tab, 5000, 1000)
  tab.pointer_up()
  wait(300ms)
  expect is_near(extent(tab, 1).right, 5000) and tab.count(css(".pin")) == 0
  expect tab.attribute("Pin", "aria-pressed") == "true"
}
