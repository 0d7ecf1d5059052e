import test_tabs { becomes_true, css, wait }
import ./page_tests/doodler {
  draw, extent, hold, is_hint_usual, is_near, line_count, move_to, open_bare, shown_paint,
  shown_path, shown_width, status,
}
import ./paint/painter { circle }

with test_tabs

test "a line is drawn where the pointer went, and hovering draws nothing" {
  tab = open_bare()
  draw(tab, [(2000, 1000), (6000, 4000)])
  move_to(tab, 9000, 6000)
  wait(200ms)
  box = extent(tab, 1)
  expect line_count(tab) == 1
  expect is_near(box.left, 2000) and is_near(box.top, 1000)
  expect is_near(box.right, 6000) and is_near(box.bottom, 4000)
}

test "a flick across an old line pushes it ahead" {
  tab = open_bare()
  draw(tab, [(4000, 1000), (4000, 5000)])
  draw(tab, [(2000, 3000), (6000, 3000)])
  expect is_near(extent(tab, 2).right, 6000)
  expect 6140 < extent(tab, 1).right < 6520
}

test "paints come in turn until one is picked, and a width sticks" {
  tab = open_bare()
  draw(tab, [(1000, 1000)])
  draw(tab, [(2000, 1000)])
  tab.click("Paint 4")
  tab.click("Fine")
  draw(tab, [(3000, 1000)])
  draw(tab, [(4000, 1000)])
  expect [1, 2, 3, 4].map(n => shown_paint(tab, n)) == ["#e4502e", "#f5a623", "#25316b", "#25316b"]
  expect [1, 2, 3, 4].map(n => shown_width(tab, n)) == ["100", "100", "30", "30"]
}

test "a pin stops the brush and says so, until it's pulled out" {
  tab = open_bare()
  draw(tab, [(4000, 2600), (4000, 3400)])
  pinned = shown_path(tab, 1)
  tab.click("Pin")
  draw(tab, [(4000, 3000), (4600, 3000)])
  expect is_near(tab.attribute(css(".pin-ring"), "r")?.to_int() else 0, 600)

  tab.click("Brush")
  hold(tab, [(2000, 3000), (6000, 3000)])
  expect tab.count(css(".stuck")) == 1 and status(tab).starts_with("No more room")
  tab.pointer_up()
  wait(3200ms)
  expect shown_path(tab, 1) == pinned and is_near(extent(tab, 2).right, 3310)
  expect is_hint_usual(tab)
  draw(tab, [(4300, 3000)])
  expect line_count(tab) == 2 and status(tab).starts_with("There's no room")

  tab.click("Pin")
  draw(tab, [(4000, 3000)])
  tab.click("Brush")
  draw(tab, [(3700, 3000), (5000, 3000)])
  expect tab.count(css(".pin")) == 0 and extent(tab, 1).right > 5000
}

test "a click on a pin's head pulls out that pin, and not a newer one beside it" {
  tab = open_bare()
  tab.click("Pin")
  draw(tab, [(4000, 3000)])
  draw(tab, [(4200, 3000)])
  draw(tab, [(4070, 3000)])
  expect tab.attribute(css(".pin"), "transform") == "translate(4200 3000)"
}

test "a stuck brush goes on when it's led clear" {
  tab = open_bare()
  tab.click("Pin")
  draw(tab, [(4000, 3000), (4600, 3000)])
  tab.click("Brush")
  hold(tab, [(2000, 2370), (6000, 2370)])
  expect tab.count(css(".stuck")) == 1
  move_to(tab, 6000, 600)
  wait(300ms)
  expect tab.count(css(".stuck")) == 0 and extent(tab, 1).right > 5500
}

test "a brush that hits a pin squarely is led away as one line, which is one step to undo" {
  tab = open_bare()
  tab.click("Pin")
  draw(tab, [(7000, 3600)])
  tab.click("Brush")
  hold(tab, [(2000, 3600), (7200, 3600)])
  expect status(tab).starts_with("No more room")
  move_to(tab, 6500, 1000)
  wait(300ms)
  expect tab.count(css(".stuck")) == 0 and is_hint_usual(tab)
  tab.pointer_up()
  wait(100ms)
  box = extent(tab, 1)
  expect line_count(tab) == 1 and is_near(box.left, 2000) and is_near(box.top, 1000)
  tab.click("Undo")
  expect line_count(tab) == 0 and tab.count(css(".pin")) == 1
}

test "a loop closes, and the rest of that drag paints nothing" {
  tab = open_bare()
  draw(tab, [
    (3000, 2000), (4000, 2000), (4000, 3000), (2000, 3000), (2000, 2000), (3000, 2000), (9000, 500),
  ])
  expect line_count(tab) == 1 and shown_path(tab, 1).ends_with("Z") and extent(tab, 1).right < 4200
  expect status(tab).starts_with("Loop closed")
}

test "a border round the floor closes, and a small loop with a dash in it gives way" {
  set_time_limit(120s)
  tab = open_bare()
  draw(tab, [(100, 100), (12_700, 100), (12_700, 7100), (100, 7100), (100, 100)])
  expect becomes_true(5s, () => status(tab).starts_with("Loop closed"))
  border = extent(tab, 1)
  expect shown_path(tab, 1).ends_with("Z")
    and is_near(border.left, 300)
    and is_near(border.top, 300)

  draw(tab, circle(6400, 3600, 350.0))
  draw(tab, [(6350, 3850), (6450, 3700)])
  draw(tab, [(7800, 3600), (4800, 3600)])
  expect is_near(extent(tab, 4).left, 4800) and is_hint_usual(tab)
}

test "the eraser takes the line that it's on, and nothing from bare floor" {
  tab = open_bare()
  draw(tab, [(2000, 1000), (4000, 1000)])
  draw(tab, [(2000, 2000), (4000, 2000)])
  tab.click("Eraser")
  draw(tab, [(3000, 1500)])
  expect line_count(tab) == 2
  draw(tab, [(3000, 1050)])
  expect line_count(tab) == 1 and is_near(extent(tab, 1).top, 2000)
}

test "a second finger doesn't disturb a stroke" {
  tab = open_bare()
  tab.finger_down(css(".floor"), 2000.0, 1000.0)
  tab.finger_down(css(".floor"), 2000.0, 5000.0, finger: 2)
  tab.finger_move(css(".floor"), 3000.0, 5000.0, finger: 2)
  tab.finger_up(finger: 2)
  tab.finger_move(css(".floor"), 4000.0, 1000.0)
  tab.finger_up()
  wait(300ms)
  expect line_count(tab) == 1
  expect is_near(extent(tab, 1).bottom, 1000) and is_near(extent(tab, 1).right, 4000)
}
