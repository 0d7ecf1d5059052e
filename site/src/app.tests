import test_tabs { css, open_tab, wait }
import ./doodler { draw, extent, hold, is_near, point, stripe, stripe_count }

with test_tabs

test "a stripe is drawn where the pointer went, and hovering draws nothing" {
  tab = open_tab("/")
  draw(tab, [(2000, 1000), (6000, 4000)])
  point(tab, 9000, 6000)
  wait(200ms)
  box = extent(tab, 1)
  expect stripe_count(tab) == 1
  expect is_near(box.left, 2000) and is_near(box.top, 1000)
  expect is_near(box.right, 6000) and is_near(box.bottom, 4000)
}

test "a flick across an old stripe pushes it ahead" {
  tab = open_tab("/")
  draw(tab, [(4000, 1000), (4000, 5000)])
  draw(tab, [(2000, 3000), (6000, 3000)])
  expect is_near(extent(tab, 2).right, 6000)
  expect 6140 < extent(tab, 1).right < 6520
}
