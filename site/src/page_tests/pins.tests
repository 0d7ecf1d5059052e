// Placing pins and pulling them out, and what the brush does at one.
import test_tabs { css, wait }
import ./doodler {
  draw, extent, hold, is_hint_usual, is_near, line_count, move_to, open_bare, scene, shown_path,
  shown_ring, status,
}

with test_tabs

test "a pin stops the brush and says so, until it's pulled out" {
  tab = open_bare()
  draw(tab, [(4000, 2600), (4000, 3400)])
  pinned = shown_path(tab, 1)
  tab.click("Pin")
  draw(tab, [(4000, 3000), (4600, 3000)])
  expect is_near(shown_ring(tab), 600)

  tab.click("Brush")
  hold(tab, [(2000, 3000), (6000, 3000)])
  expect tab.count(css(".stuck")) == 1 and status(tab).starts_with("No more room")
  tab.pointer_up()
  wait(3200ms)
  expect shown_path(tab, 1) == pinned and is_near(extent(tab, 2).right, 3310)
  expect is_hint_usual(tab)
  draw(tab, [(4300, 3000)])
  expect line_count(tab) == 2 and status(tab).starts_with("There's no room")

  tab.click("Pin")
  draw(tab, [(4000, 3000)])
  tab.click("Brush")
  draw(tab, [(3700, 3000), (5000, 3000)])
  expect tab.count(css(".pin")) == 0 and extent(tab, 1).right > 5000
}

test "a click on a pin's head pulls out that pin, and not a newer one beside it" {
  tab = open_bare()
  tab.click("Pin")
  draw(tab, [(4000, 3000)])
  draw(tab, [(4200, 3000)])
  draw(tab, [(4070, 3000)])
  expect tab.attribute(css(".pin"), "transform") == "translate(4200 3000)"
}

test "a pin is dragged out only so far, and one that's being sized goes as the window loses focus" {
  tab = open_bare()
  tab.click("Pin")
  draw(tab, [(3000, 3600), (6500, 3600)])
  expect shown_ring(tab) == 1921
  first = scene(tab)
  hold(tab, [(9000, 3600), (9600, 3600)])
  expect tab.count(css(".pin")) == 2

  // A tab loses the focus as it's hidden.
  tab.hide()
  tab.show()
  tab.pointer_up()
  wait(100ms)
  expect scene(tab) == first
}

test "a stuck brush goes on when it's led clear" {
  tab = open_bare()
  tab.click("Pin")
  draw(tab, [(4000, 3000), (4600, 3000)])
  tab.click("Brush")
  hold(tab, [(2000, 2370), (6000, 2370)])
  expect tab.count(css(".stuck")) == 1
  move_to(tab, 6000, 600)
  wait(300ms)
  expect tab.count(css(".stuck")) == 0 and extent(tab, 1).right > 5500
}

test "a brush that hits a pin squarely is led away as one line, which is one step to undo" {
  tab = open_bare()
  tab.click("Pin")
  draw(tab, [(7000, 3600)])
  tab.click("Brush")
  hold(tab, [(2000, 3600), (7200, 3600)])
  expect status(tab).starts_with("No more room")
  move_to(tab, 6500, 1000)
  wait(300ms)
  expect tab.count(css(".stuck")) == 0 and is_hint_usual(tab)
  tab.pointer_up()
  wait(100ms)
  box = extent(tab, 1)
  expect line_count(tab) == 1 and is_near(box.left, 2000) and is_near(box.top, 1000)
  tab.click("Undo")
  expect line_count(tab) == 0 and tab.count(css(".pin")) == 1
}
