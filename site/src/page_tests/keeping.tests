import test_tabs { BrowserTab, open_blank_tab, open_tab, wait }
import ../art/old_saves { old_floor, old_lines, old_theme }
import ../rules/floor { Picture }
import ../rules/samples { level }
import ./doodler {
  choose, delete_picture, draw, extent, hold, is_near, lay_stripes, line_count, move_to, open_bare,
  open_key, scene, shelf_keys, shelf_names, shown_paint, shown_path, store_open, stored_open,
}

with test_tabs

test "an untouched floor outlasts a reload, but isn't kept" {
  set_time_limit(120s)
  tab = open_bare()
  lay_stripes(tab)
  stripes = scene(tab)
  tab.reload()
  expect scene(tab) == stripes
  choose(tab, "New", "Bare floor")
  expect shelf_keys(tab) == []
}

test "a stroke, a pin or a palette keeps a new floor, and the next takes its palette" {
  set_time_limit(120s)
  tab = open_bare()
  choose(tab, "Palette", "Playroom")
  expect shelf_keys(tab) == []
  choose(tab, "Palette", "Midnight")
  for tool in ["Pin", "Brush"] {
    choose(tab, "New", "Bare floor")
    tab.click(tool)
    draw(tab, [(1000, 1000)])
  }

  expect shelf_keys(tab).size == 3 and shown_paint(tab, 1) == "#ff5d8f"
}

test "each tab keeps its own picture, and a fresh one opens the most recently changed" {
  set_time_limit(120s)
  (first, second) = (open_bare(), open_bare())
  for x in [1000, 2000] {
    draw(second, [(x, 5000)])
    draw(first, [(x, 1000)])
  }

  (upper, lower) = (scene(first), scene(second))
  first.reload()
  second.reload()
  expect scene(first) == upper and scene(second) == lower and scene(open_tab("/")) == upper
  expect line_count(first) == 2 and is_near(extent(first, 2).top, 1000)
  expect line_count(second) == 2 and is_near(extent(second, 2).top, 5000)
}

test "two tabs that paint at once each keep their own picture" {
  set_time_limit(120s)
  tabs = [open_bare(), open_bare()]
  for i, tab in tabs {
    hold(tab, [(1000, 1000 + 4000 * i), (3000, 1000 + 4000 * i)])
  }

  for tab in tabs { tab.pointer_up() }

  wait(100ms)
  for i, tab in tabs {
    tab.reload()
    expect line_count(tab) == 1 and is_near(extent(tab, 1).top, 1000 + 4000 * i)
  }
}

test "another tab's palette doesn't end a stroke, or clear the history" {
  set_time_limit(120s)
  first = open_bare()
  draw(first, [(1000, 1000)])
  second = open_tab("/")
  hold(first, [(1000, 3000), (2000, 3000)])
  choose(second, "Palette", "Lagoon")
  move_to(first, 4000, 3000)
  first.pointer_up()
  wait(300ms)
  expect is_near(extent(first, 2).right, 4000) and shown_paint(first, 1) == "#ff8a65"
  expect scene(second) == scene(first) and first.is_enabled("Undo")
}

test "a palette isn't saved over a floor that the tab hasn't heard of" {
  set_time_limit(120s)
  tab = open_bare()
  draw(tab, [(1000, 1000)])
  store_open(
    tab,
    Picture { shape: :wide, lines: [level(0, 0), level(0, 500)], pins: [] },
    is_heard: false,
  )
  choose(tab, "Palette", "Lagoon")
  tab.reload()
  expect line_count(tab) == 2 and shown_paint(tab, 1) == "#ff8a65"
}

fn open_old() -> BrowserTab {
  tab = open_blank_tab()
  tab.store(:local, "picture", old_floor)
  tab.store(:local, "theme", old_theme)
  tab.visit("/")
  tab
}

test "the floor from before the shelf becomes the first picture, once, until it's deleted" {
  set_time_limit(120s)
  tab = open_old()
  for _ in 0..3 {
    expect scene(tab)[2..] == old_lines + ["translate(10000 1000)", "181"]
    expect shelf_keys(tab) == [open_key(tab)]
    tab.reload()
  }

  expect stored_open(tab).floor.lines[0].pushed_from == 600 and shelf_names(tab) == ["Picture 1*"]

  delete_picture(tab, "Picture 1")
  tab.reload()
  expect line_count(tab) == 0 and shelf_keys(open_tab("/")) == []
}

test "a floor that an older build saves later is another picture" {
  set_time_limit(120s)
  tab = open_old()
  draw(tab, [(1000, 1000)])
  mine = scene(tab)
  tab.store(:local, "picture", old_floor.replace("4700", "4800"))
  tab.reload()
  expect scene(tab) == mine and shelf_keys(tab).size == 2
  expect shown_path(open_tab("/"), 3) == "M4800,3600Z"
}
