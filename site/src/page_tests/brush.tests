// Painting lines and loops, in each paint and width.
import test_tabs { BrowserTab, becomes_true, css, wait }
import ../paint/painter { circle }
import ../rules/line
import ./doodler {
  draw, extent, hold, is_hint_usual, is_near, line_count, move_to, open_bare, shown_paint,
  shown_path, shown_width, status,
}

with test_tabs

test "a line is drawn where the pointer went, and hovering draws nothing" {
  tab = open_bare()
  draw(tab, [(2000, 1000), (6000, 4000)])
  move_to(tab, 9000, 6000)
  wait(200ms)
  box = extent(tab, 1)
  expect line_count(tab) == 1
  expect is_near(box.left, 2000) and is_near(box.top, 1000)
  expect is_near(box.right, 6000) and is_near(box.bottom, 4000)
}

test "a flick across an old line pushes it ahead" {
  tab = open_bare()
  draw(tab, [(4000, 1000), (4000, 5000)])
  draw(tab, [(2000, 3000), (6000, 3000)])
  expect is_near(extent(tab, 2).right, 6000)
  expect 6140 < extent(tab, 1).right < 6520
}

test "paints come in turn until one is picked, and a width sticks" {
  tab = open_bare()
  draw(tab, [(1000, 1000)])
  draw(tab, [(2000, 1000)])
  tab.click("Paint 4")
  tab.click("Fine")
  draw(tab, [(3000, 1000)])
  draw(tab, [(4000, 1000)])
  expect [1, 2, 3, 4].map(n => shown_paint(tab, n)) == ["#e4502e", "#f5a623", "#25316b", "#25316b"]
  expect [1, 2, 3, 4].map(n => shown_width(tab, n)) == ["100", "100", "30", "30"]
}

test "picking a paint or a width picks the brush, and paints in turn go on from the last line's" {
  tab = open_bare()
  for button in ["Eraser", "Paint 4"] { tab.click(button) }
  expect tab.texts(css(".tool[aria-pressed=true]")) == ["Brush"]
  draw(tab, [(1000, 1000)])
  for button in ["Pin", "Medium"] { tab.click(button) }
  expect tab.texts(css(".tool[aria-pressed=true]")) == ["Brush"]
  tab.click("Each paint in turn")
  for x in [2000, 3000] { draw(tab, [(x, 1000)]) }
  expect [1, 2, 3].map(n => shown_paint(tab, n)) == ["#25316b", "#ee94a8", "#e4502e"]
  expect [1, 2, 3].map(n => shown_width(tab, n)) == ["100", "64", "64"]
}

test "a loop closes, and the rest of that drag paints nothing" {
  tab = open_bare()
  draw(tab, [
    (3000, 2000), (4000, 2000), (4000, 3000), (2000, 3000), (2000, 2000), (3000, 2000), (9000, 500),
  ])
  expect line_count(tab) == 1 and shown_path(tab, 1).ends_with("Z") and extent(tab, 1).right < 4200
  expect status(tab).starts_with("Loop closed")
}

test "a border round the floor closes, and a small loop with a dash in it gives way" {
  set_time_limit(120s)
  tab = open_bare()
  draw(tab, [(100, 100), (12_700, 100), (12_700, 7100), (100, 7100), (100, 100)])
  expect becomes_true(5s, () => status(tab).starts_with("Loop closed"))
  border = extent(tab, 1)
  expect shown_path(tab, 1).ends_with("Z")
    and is_near(border.left, 300)
    and is_near(border.top, 300)

  draw(tab, circle(6400, 3600, 350.0))
  draw(tab, [(6350, 3850), (6450, 3700)])
  draw(tab, [(7800, 3600), (4800, 3600)])
  expect is_near(extent(tab, 4).left, 4800) and is_hint_usual(tab)
}

// These attributes of an element, to the nearest unit.
fn numbers_of(tab: BrowserTab, selector: Str, names: [Str]) -> List<Int> {
  names.filter_map(name => tab.attribute(css(selector), name)?.to_float()?.round().to_int())
}

test "a ring shows where a line would close, and a thread joins a stopped brush to the hand" {
  tab = open_bare()
  tab.click("Pin")
  draw(tab, [(7000, 3600)])
  tab.click("Brush")
  hold(tab, [(2000, 3600), (2600, 3600)])
  expect line_count(tab) == 1 and tab.count(css(".guide")) == 0

  move_to(tab, 4000, 3600)
  wait(500ms)
  expect numbers_of(tab, "circle.guide", ["cx", "cy", "r"]) == [2000, 3600, 150]
  expect tab.count(css("line.guide")) == 0

  move_to(tab, 8000, 3600)
  wait(500ms)
  brush = numbers_of(tab, ".brush.stuck", ["cx", "cy"])
  expect is_near(brush[0], 6720) and tab.count(css("circle.guide")) == 1
  expect numbers_of(tab, "line.guide", ["x1", "y1", "x2", "y2"]) == brush + [8000, 3600]

  tab.pointer_up()
  wait(100ms)
  expect tab.count(css(".guide")) == 0
}

test "a second finger doesn't disturb a stroke" {
  tab = open_bare()
  tab.finger_down(css(".floor"), 2000.0, 1000.0)
  tab.finger_down(css(".floor"), 2000.0, 5000.0, finger: 2)
  tab.finger_move(css(".floor"), 3000.0, 5000.0, finger: 2)
  tab.finger_up(finger: 2)
  tab.finger_move(css(".floor"), 4000.0, 1000.0)
  tab.finger_up()
  wait(300ms)
  expect line_count(tab) == 1
  expect is_near(extent(tab, 1).bottom, 1000) and is_near(extent(tab, 1).right, 4000)
}
