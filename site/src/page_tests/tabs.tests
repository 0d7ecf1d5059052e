// Several tabs, on one picture or each on its own.
import test_tabs { becomes_true, css, open_tab, wait }
import ../art/outline { path_of }
import ../rules/pin { Pin }
import ../rules/point { Point }
import ../rules/samples { floor_of, level }
import ./doodler {
  choose, delete_picture, draw, extent, hold, is_idle, is_near, line_count, move_to, open_bare,
  open_egg, open_picture, rename_picture, scene, shelf_names, shown_paint, shown_path, status,
  store_open,
}

with test_tabs

test "two tabs on one picture share it, and one can't undo the other's work" {
  first = open_bare()
  draw(first, [(1000, 1000)])
  second = open_tab("/")
  draw(second, [(2000, 1000)])
  expect line_count(first) == 2 and line_count(second) == 2 and first.is_disabled("Undo")
}

test "each tab keeps its own picture, and a fresh one opens the most recently changed" {
  set_time_limit(120s)
  (first, second) = (open_bare(), open_bare())
  for x in [1000, 2000] {
    draw(second, [(x, 5000)])
    draw(first, [(x, 1000)])
  }

  (upper, lower) = (scene(first), scene(second))
  first.reload()
  second.reload()
  expect scene(first) == upper and scene(second) == lower and scene(open_tab("/")) == upper
  expect line_count(first) == 2 and is_near(extent(first, 2).top, 1000)
  expect line_count(second) == 2 and is_near(extent(second, 2).top, 5000)
}

test "two tabs that paint at once each keep their own picture" {
  set_time_limit(120s)
  tabs = [open_bare(), open_bare()]
  for i, tab in tabs {
    hold(tab, [(1000, 1000 + 4000 * i), (3000, 1000 + 4000 * i)])
  }

  for tab in tabs { tab.pointer_up() }

  wait(100ms)
  for i, tab in tabs {
    tab.reload()
    expect line_count(tab) == 1 and is_near(extent(tab, 1).top, 1000 + 4000 * i)
  }
}

test "another tab's palette doesn't end a stroke, or clear the history" {
  set_time_limit(120s)
  first = open_bare()
  draw(first, [(1000, 1000)])
  second = open_tab("/")
  hold(first, [(1000, 3000), (2000, 3000)])
  choose(second, "Palette", "Lagoon")
  move_to(first, 4000, 3000)
  first.pointer_up()
  wait(300ms)
  expect is_near(extent(first, 2).right, 4000) and shown_paint(first, 1) == "#ff8a65"
  expect scene(second) == scene(first) and first.is_enabled("Undo")
}

test "a palette isn't saved over a floor that the tab hasn't heard of" {
  set_time_limit(120s)
  tab = open_bare()
  draw(tab, [(1000, 1000)])
  store_open(tab, floor_of([level(0, 0), level(0, 500)]), is_heard: false)
  choose(tab, "Palette", "Lagoon")
  tab.reload()
  expect line_count(tab) == 2 and shown_paint(tab, 1) == "#ff8a65"
}

test "another tab's pin on the end of a stopped brush ends the stroke, and stays" {
  tab = open_bare()
  pins = [Pin { at: Point(7000, 3600) }]
  store_open(tab, floor_of([], pins))
  hold(tab, [(2000, 3600), (7200, 3600)])
  expect tab.count(css(".stuck")) == 1

  theirs = floor_of([level(5800, 3600)], pins + [Pin { at: Point(6700, 3600) }])

  store_open(tab, theirs)
  move_to(tab, 5000, 1500)
  tab.pointer_up()
  wait(500ms)
  expect is_idle(tab) and tab.count(css(".pin")) == 2
  expect line_count(tab) == 1 and shown_path(tab, 1) == path_of(theirs.lines[0])
}

test "a picture that another tab deletes stays on the screen, and the next change keeps it again" {
  set_time_limit(120s)
  first = open_egg()
  egg = scene(first)
  second = open_bare()
  draw(second, [(1000, 1000)])
  delete_picture(second, "Egg")
  if each(true, false) { first.reload() }
  expect scene(first) == egg and status(first).starts_with("This picture is no longer")
  expect shelf_names(first) == ["Picture 2"]

  draw(first, [(1000, 1000)])
  expect shelf_names(second) == ["Egg", "Picture 2*"]
  open_picture(second, "Egg")
  expect scene(second) == scene(first) and line_count(second) == 3
}

test "renaming another picture brings it to the front, and reaches the tab that has it open" {
  set_time_limit(120s)
  first = open_egg()
  egg = scene(first)
  second = open_bare()
  draw(second, [(1000, 1000)])
  rename_picture(second, "Egg", "Hen")
  expect shelf_names(second) == ["Hen", "Picture 2*"]
  expect first.texts(css("hgroup p")) == ["Hen"] and scene(first) == egg
  for choice in ["SVG, in color", "SVG, thin black lines", "PNG picture"] {
    choose(first, "Save", choice)
  }

  expect becomes_true(10s, () => first.downloads().size == 3)
  expect first.downloads().map(file => file.name) == ["Hen.svg", "Hen.svg", "Hen.png"]
}
