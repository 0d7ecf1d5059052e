// The first of two clicks closes the shelf, a menu or a dialog, and leaves the floor beneath.
import test_tabs { BrowserTab, becomes_true, css, wait }
import ../paint/vector { Vector }
import ./doodler {
  choose, download, draw, flick, is_idle, lay_stripes, line_count, open_bare, scene, shelf_names,
}

with test_tabs

type Pointer = mouse | finger

// Presses at a place in the window, in pixels, which has to be on the target.
fn press(tab: BrowserTab, pointer: Pointer, target: Str, at: Vector) {
  box = tab.bounding_box(target)
  match pointer {
    :mouse => {
      tab.point_at(target, at.x - box.x, at.y - box.y)
      tab.pointer_down()
      tab.pointer_up()
    }
    :finger => {
      tab.finger_down(target, at.x - box.x, at.y - box.y)
      tab.finger_up()
    }
  }
}

// The place in the window that's halfway down the target, and this share of the way across it.
fn place_on(tab: BrowserTab, target: Str, across: F64 = 0.5) -> Vector {
  box = tab.bounding_box(target)
  Vector(box.x + across * box.width, box.y + box.height / 2.0)
}

fn press_twice(tab: BrowserTab, pointer: Pointer, target: Str, across: F64 = 0.5) {
  at = place_on(tab, target, across: across)
  press(tab, pointer, target, at)
  wait(150ms)
  press(tab, pointer, css(".studio"), at)
  wait(100ms)
}

test "a double click on a likeness opens its picture as it was, with any tool" {
  set_time_limit(240s)
  tab = open_bare()
  lay_stripes(tab)
  choose(tab, "Palette", "Midnight")
  stripes = scene(tab)
  choose(tab, "New", "Bare floor")
  draw(tab, [(1000, 1000), (3000, 1000)])

  for tool in ["Eraser", "Brush", "Pin"] {
    tab.click(tool)
    for (pointer, across) in [(Pointer.mouse, 0.2), (Pointer.mouse, 0.5), (Pointer.finger, 0.8)] {
      tab.click("Pictures")
      press_twice(tab, pointer, "Open Picture 1", across: across)
      expect line_count(tab) == 22 and tab.count(css(".pin")) == 0
      expect shelf_names(tab) == ["Picture 2", "Picture 1*"]
    }
  }

  expect scene(tab) == stripes
}

test "a double click on a pattern lays all of it" {
  set_time_limit(120s)
  tab = open_bare()
  tab.click("New")
  press_twice(tab, :mouse, "Stripes to comb")
  expect becomes_true(10s, () => is_idle(tab) and line_count(tab) == 22)
}

test "a double click that closes Help leaves no dot, and two quick taps on the floor leave two" {
  set_time_limit(120s)
  tab = open_bare()
  tab.click("Help")
  press_twice(tab, :mouse, "Keep painting")
  expect line_count(tab) == 0

  for x in [3000, 5000] { flick(tab, (x, 3000), (x, 3000)) }

  wait(100ms)
  expect line_count(tab) == 2
}

// Each way for a click to take away something that lies over the floor.
type Dismissal =
  | likeness
  | shelf_close
  | beside_shelf
  | help_close
  | beside_help
  | pattern
  | palette
  | download
  | stay
  | leave

// Brings it up, and returns what to press and how far across that.
fn bring_up(tab: BrowserTab, dismissal: Dismissal) -> (Text, F64) {
  if dismissal is :stay | :leave {
    tab.set_storage_full(true)
    draw(tab, [(2000 + 500 * tab.count(css(".pin")), 6000)])
    choose(tab, "New", "Bare floor")
  }

  (opener, target, across): (Str?, Text, F64) = match dismissal {
    :likeness => ("Pictures", css(".cover[aria-current=true]"), 0.5)
    :shelf_close => ("Pictures", "Close", 0.5)
    :beside_shelf => ("Pictures", css("dialog[open]"), -0.03)
    :help_close => ("Help", "Keep painting", 0.5)
    :beside_help => ("Help", css("dialog[open]"), -0.3)
    :pattern => ("New", "Bare floor", 0.5)
    :palette => ("Palette", "Clay", 0.5)
    :download => ("Save", "SVG, thin black lines", 0.1)
    :stay => (none, "Stay", 0.5)
    :leave => (none, "Leave anyway", 0.5)
  }

  if opener is some(button) { tab.click(button) }
  (target, across)
}

// Presses once on what's brought up, and again this much later and this many pixels lower. Returns
// whether that reached the floor, where it would leave a pin.
fn reaches_floor(
  tab: BrowserTab,
  dismissal: Dismissal,
  pointer: Pointer,
  pause: Duration,
  slip: F64,
) -> Bool {
  (target, across) = bring_up(tab, dismissal)
  at = place_on(tab, target, across: across)
  press(tab, pointer, target, at)
  wait(pause)
  pins = tab.count(css(".pin"))
  press(tab, pointer, css(".studio"), at.plus(Vector(0.0, slip)))
  tab.count(css(".pin")) != pins
}

test "whatever a click takes off the floor, only a press that's later or elsewhere gets through" {
  set_time_limit(240s)
  (tab, dismissal) = (open_bare(), each(Dismissal.all))
  draw(tab, [(1000, 1000)])
  tab.click("Pin")
  for (pointer, slip) in [(Pointer.mouse, 4.0), (Pointer.finger, 25.0)] {
    expect not reaches_floor(tab, dismissal, pointer, 0ms, 0.0)
    expect not reaches_floor(tab, dismissal, pointer, 450ms, slip)
    expect reaches_floor(tab, dismissal, pointer, 500ms, 0.0)
    expect reaches_floor(tab, dismissal, pointer, 50ms, 2.0 * slip + 20.0)
  }
}
