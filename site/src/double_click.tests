// The first of two clicks closes the shelf, a menu or a dialog, and leaves the floor beneath.
import test_tabs { BrowserTab, becomes_true, css, wait }
import ./doodler { choose, draw, open_bare, scene, shelf_names, stripe_count }
import ./paint/vector { Vector }

with test_tabs

type Pointer = mouse | finger

// Presses at a place in the window, in pixels, which has to be on the target.
fn press(tab: BrowserTab, pointer: Pointer, target: Str, at: Vector) {
  box = tab.bounding_box(target)
  match pointer {
    :mouse => {
      tab.point_at(target, at.x - box.x, at.y - box.y)
      tab.pointer_down()
      tab.pointer_up()
    }
    :finger => {
      tab.finger_down(target, at.x - box.x, at.y - box.y)
      tab.finger_up()
    }
  }
}

// The place in the window that's halfway down the target, and this share of the way across it.
fn place_on(tab: BrowserTab, target: Str, across: F64 = 0.5) -> Vector {
  box = tab.bounding_box(target)
  Vector(box.x + across * box.width, box.y + box.height / 2.0)
}

fn press_twice(tab: BrowserTab, pointer: Pointer, target: Str, across: F64 = 0.5) {
  at = place_on(tab, target, across: across)
  press(tab, pointer, target, at)
  wait(150ms)
  press(tab, pointer, css(".studio"), at)
  wait(100ms)
}

fn is_idle(tab: BrowserTab) -> Bool { tab.count(css(".brush")) == 0 }

test "a double click on a likeness opens its picture as it was, with any tool" {
  set_time_limit(240s)
  tab = open_bare()
  choose(tab, "New", "Stripes to comb")
  expect becomes_true(10s, () => stripe_count(tab) == 22 and is_idle(tab))
  choose(tab, "Palette", "Midnight")
  stripes = scene(tab)
  choose(tab, "New", "Bare floor")
  draw(tab, [(1000, 1000), (3000, 1000)])

  for tool in ["Eraser", "Brush", "Pin"] {
    tab.click(tool)
    for (pointer, across) in [(Pointer.mouse, 0.2), (Pointer.mouse, 0.5), (Pointer.finger, 0.8)] {
      tab.click("Pictures")
      press_twice(tab, pointer, "Open Picture 1", across: across)
      expect stripe_count(tab) == 22 and tab.count(css(".pin")) == 0
      expect shelf_names(tab) == ["Picture 2", "Picture 1*"]
    }
  }

  expect scene(tab) == stripes
}

test "a double click on a pattern lays all of it" {
  set_time_limit(120s)
  tab = open_bare()
  tab.click("New")
  press_twice(tab, :mouse, "Stripes to comb")
  expect becomes_true(10s, () => is_idle(tab) and stripe_count(tab) == 22)
}

test "a double click that closes Help leaves no dot, and two quick taps on the floor leave two" {
  set_time_limit(120s)
  tab = open_bare()
  tab.click("Help")
  press_twice(tab, :mouse, "Keep painting")
  expect stripe_count(tab) == 0

  for x in [3000, 5000] {
    doodler.point(tab, x, 3000)
    tab.pointer_down()
    tab.pointer_up()
  }

  wait(100ms)
  expect stripe_count(tab) == 2
}
