// Undo and Redo. interrupting.tests has them while the brush is behind the hand.
import test_tabs { css, wait }
import ../rules/samples { floor_of, level }
import ./doodler {
  choose, draw, flick, hold, line_count, move_to, open_bare, open_floor, scene, shown_paint,
  shown_path,
}

with test_tabs

test "undo puts back the lines that a stroke pushed, and redo pushes them again" {
  tab = open_bare()
  draw(tab, [(4000, 1000), (4000, 5000)])
  straight = shown_path(tab, 1)
  draw(tab, [(3000, 3000), (5000, 3000)])
  bent = shown_path(tab, 1)
  expect bent != straight and tab.is_disabled("Redo")
  tab.click("Undo")
  expect line_count(tab) == 1 and shown_path(tab, 1) == straight
  tab.click("Redo")
  expect line_count(tab) == 2 and shown_path(tab, 1) == bent
}

test "a pin is a step to undo, and a stroke that found no room isn't" {
  tab = open_bare()
  tab.click("Pin")
  draw(tab, [(4000, 3000)])
  tab.click("Brush")
  draw(tab, [(4000, 3000), (5000, 3000)])
  expect tab.count(css(".pin")) == 1
  tab.click("Undo")
  expect tab.count(css(".pin")) == 0
}

test "a landing that takes two frames is one step to undo" {
  lines = List.filled_by(40, i => level(500, 500 + 143 * i, beads: 110))
  tab = open_floor(floor_of(lines))
  draw(tab, [(6000, 1050)])
  expect line_count(tab) == 41
  tab.click("Undo")
  expect line_count(tab) == 40 and tab.is_disabled("Undo")
}

test "undo in the middle of a stroke takes it away, and the rest of the drag does nothing" {
  tab = open_bare()
  draw(tab, [(1000, 1000), (2000, 1000)])
  first = shown_path(tab, 1)
  hold(tab, [(3000, 3000), (4000, 3000)])
  tab.press_in("Undo", "enter")
  move_to(tab, 6000, 3000)
  tab.pointer_up()
  wait(300ms)
  expect line_count(tab) == 1 and shown_path(tab, 1) == first
}

test "undo goes back 100 steps and no further, and redo brings them all back" {
  set_time_limit(480s)
  tab = open_bare()
  for i in 0..105 {
    place = (1000 + 700 * (i % 15), 1000 + 700 * (i / 15))
    flick(tab, place, place)
    wait(50ms)
  }

  dots = scene(tab)
  expect line_count(tab) == 105
  for _ in 0..100 { tab.click("Undo") }
  expect line_count(tab) == 5 and tab.is_disabled("Undo")
  for n in 1..=5 { expect shown_path(tab, n) == "M{300 + 700 * n},1000Z" }
  for _ in 0..100 { tab.click("Redo") }
  expect scene(tab) == dots and tab.is_disabled("Redo")
}

test "undo and redo change the floor, and leave the palette as it is" {
  tab = open_bare()
  for x in [1000, 2000] { draw(tab, [(x, 1000)]) }
  choose(tab, "Palette", "Midnight")
  tab.click("Undo")
  expect line_count(tab) == 1 and shown_paint(tab, 1) == "#ff5d8f"
  choose(tab, "Palette", "Clay")
  tab.click("Redo")
  expect line_count(tab) == 2 and [1, 2].map(n => shown_paint(tab, n)) == ["#b5482a", "#dd8b4b"]
}
