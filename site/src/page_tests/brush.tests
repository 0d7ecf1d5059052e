// Painting lines and loops, in each paint and width.
import test_tabs { becomes_true, css, wait }
import ../paint/painter { circle }
import ./doodler {
  draw, extent, is_hint_usual, is_near, line_count, move_to, open_bare, shown_paint, shown_path,
  shown_width, status,
}

with test_tabs

test "a line is drawn where the pointer went, and hovering draws nothing" {
  tab = open_bare()
  draw(tab, [(2000, 1000), (6000, 4000)])
  move_to(tab, 9000, 6000)
  wait(200ms)
  box = extent(tab, 1)
  expect line_count(tab) == 1
  expect is_near(box.left, 2000) and is_near(box.top, 1000)
  expect is_near(box.right, 6000) and is_near(box.bottom, 4000)
}

test "a flick across an old line pushes it ahead" {
  tab = open_bare()
  draw(tab, [(4000, 1000), (4000, 5000)])
  draw(tab, [(2000, 3000), (6000, 3000)])
  expect is_near(extent(tab, 2).right, 6000)
  expect 6140 < extent(tab, 1).right < 6520
}

test "paints come in turn until one is picked, and a width sticks" {
  tab = open_bare()
  draw(tab, [(1000, 1000)])
  draw(tab, [(2000, 1000)])
  tab.click("Paint 4")
  tab.click("Fine")
  draw(tab, [(3000, 1000)])
  draw(tab, [(4000, 1000)])
  expect [1, 2, 3, 4].map(n => shown_paint(tab, n)) == ["#e4502e", "#f5a623", "#25316b", "#25316b"]
  expect [1, 2, 3, 4].map(n => shown_width(tab, n)) == ["100", "100", "30", "30"]
}

test "a loop closes, and the rest of that drag paints nothing" {
  tab = open_bare()
  draw(tab, [
    (3000, 2000), (4000, 2000), (4000, 3000), (2000, 3000), (2000, 2000), (3000, 2000), (9000, 500),
  ])
  expect line_count(tab) == 1 and shown_path(tab, 1).ends_with("Z") and extent(tab, 1).right < 4200
  expect status(tab).starts_with("Loop closed")
}

test "a border round the floor closes, and a small loop with a dash in it gives way" {
  set_time_limit(120s)
  tab = open_bare()
  draw(tab, [(100, 100), (12_700, 100), (12_700, 7100), (100, 7100), (100, 100)])
  expect becomes_true(5s, () => status(tab).starts_with("Loop closed"))
  border = extent(tab, 1)
  expect shown_path(tab, 1).ends_with("Z")
    and is_near(border.left, 300)
    and is_near(border.top, 300)

  draw(tab, circle(6400, 3600, 350.0))
  draw(tab, [(6350, 3850), (6450, 3700)])
  draw(tab, [(7800, 3600), (4800, 3600)])
  expect is_near(extent(tab, 4).left, 4800) and is_hint_usual(tab)
}

test "a second finger doesn't disturb a stroke" {
  tab = open_bare()
  tab.finger_down(css(".floor"), 2000.0, 1000.0)
  tab.finger_down(css(".floor"), 2000.0, 5000.0, finger: 2)
  tab.finger_move(css(".floor"), 3000.0, 5000.0, finger: 2)
  tab.finger_up(finger: 2)
  tab.finger_move(css(".floor"), 4000.0, 1000.0)
  tab.finger_up()
  wait(300ms)
  expect line_count(tab) == 1
  expect is_near(extent(tab, 1).bottom, 1000) and is_near(extent(tab, 1).right, 4000)
}
