// Keeping pictures, and opening, renaming, duplicating and deleting them.
import test_tabs { BrowserTab, becomes_true, css, open_blank_tab, wait }
import ../rules/samples { ring }
import ./doodler {
  choose, delete_picture, draw, flick, is_idle, lay_stripes, line_count, open_bare, open_egg,
  open_key, open_picture, rename_picture, scene, shelf_keys, shelf_names, shown_paint, shown_path,
}

with test_tabs

test "a picture comes back as it was, and floors that weren't touched are dropped" {
  set_time_limit(120s)
  tab = open_egg()
  egg = scene(tab)
  lay_stripes(tab)
  choose(tab, "Palette", "Midnight")
  draw(tab, [(800, 3600), (8000, 3600)])
  expect becomes_true(5s, () => is_idle(tab))
  combed = scene(tab)
  choose(tab, "New", "Whirlpool")
  wait(300ms)
  choose(tab, "New", "Bare floor")
  expect shelf_names(tab) == ["Picture 3*", "Picture 2", "Egg"]

  open_picture(tab, "Egg")
  tab.press("ctrl+z")
  expect scene(tab) == egg and tab.is_disabled("Undo")
  tab.reload()
  expect scene(tab) == egg and shelf_names(tab) == ["Picture 2", "Egg*"]
  open_picture(tab, "Picture 2")
  expect scene(tab) == combed and shown_paint(tab, 1) == "#ff5d8f"
}

test "lines, pins and the palette outlast a reload, and so does an undo" {
  tab = open_bare()
  tab.click("Pin")
  draw(tab, [(8000, 3000)])
  tab.click("Brush")
  draw(tab, [(4000, 1000), (4000, 3000)])
  kept = shown_path(tab, 1)
  choose(tab, "Palette", "Lagoon")
  tab.reload()
  expect shown_path(tab, 1) == kept and shown_paint(tab, 1) == "#ff8a65"
  expect tab.count(css(".pin")) == 1

  draw(tab, [(3000, 2000), (5000, 2000)])
  tab.click("Undo")
  tab.reload()
  expect line_count(tab) == 1 and shown_path(tab, 1) == kept
}

test "each likeness has its own picture's lines and palette" {
  set_time_limit(120s)
  tab = open_egg()
  ring = shown_path(tab, 1)
  choose(tab, "New", "Bare floor")
  choose(tab, "Palette", "Midnight")
  draw(tab, [(1000, 1000)])
  tab.click("Pictures")
  expect tab.count(css(".likeness path")) == 3
  expect tab.attribute(css(".shelved:nth-child(1) .likeness path"), "stroke") == "#ff5d8f"
  expect tab.attribute(css(".shelved:nth-child(2) path[stroke='#e4502e']"), "d") == ring
}

test "Delete asks first, and then opens the most recently changed, or else a bare floor" {
  set_time_limit(120s)
  tab = open_egg()
  egg = scene(tab)
  for x in [2000, 3000] {
    choose(tab, "New", "Bare floor")
    draw(tab, [(x, 1000)])
  }

  delete_picture(tab, "Picture 3", answer: "Keep it")
  expect shelf_names(tab) == ["Picture 3*", "Picture 2", "Egg"]
  delete_picture(tab, "Picture 3")
  expect shelf_names(tab) == ["Picture 2*", "Egg"] and line_count(tab) == 1
  open_picture(tab, "Egg")
  delete_picture(tab, "Picture 2")
  expect scene(tab) == egg
  delete_picture(tab, "Egg")
  wait(500ms)
  expect line_count(tab) == 0 and shelf_keys(tab) == [] and tab.is_disabled("Undo")
}

test "strokes that the brush is behind on end where they've got to, in their own picture" {
  set_time_limit(120s)
  tab = open_egg()
  egg = scene(tab)
  lay_stripes(tab)
  for y in [3600, 2000, 5000] { flick(tab, (800, y), (8000, y)) }

  tab.click("Pictures")
  had_got = scene(tab)
  expect not is_idle(tab) and 23 <= line_count(tab) < 25
  tab.click("Open Egg")
  expect scene(tab) == egg
  wait(3s)
  expect scene(tab) == egg

  open_picture(tab, "Picture 2")
  wait(1s)
  expect scene(tab) == had_got
}

// Flicks through the stripes, and opens the shelf while the brush is still behind.
fn comb_and_browse(tab: BrowserTab) {
  flick(tab, (800, 3600), (11_000, 3600))
  wait(50ms)
  tab.click("Pictures")
  expect not is_idle(tab)
}

test "the open picture is listed while its first stroke catches up, and stays where it is" {
  set_time_limit(120s)
  tab = open_egg()
  lay_stripes(tab)
  comb_and_browse(tab)
  expect tab.texts(css(".shelved")) == ["Picture 2 Open now", "Egg"]
  expect becomes_true(10s, () => is_idle(tab))
  expect tab.texts(css(".shelved")) == ["Picture 2 Open now", "Egg"]
}

type Past = untouched | newest | older | deleted | unkept

test "whatever the open picture's past, it's listed first while the brush is behind, and no card moves" {
  set_time_limit(120s)
  (tab, past) = (open_bare(), each(Past.all))
  draw(tab, [(1000, 1000)])
  lay_stripes(tab)
  if past != :untouched { choose(tab, "Palette", "Midnight") }
  match past {
    :older => rename_picture(tab, "Picture 1", "Egg")
    :deleted => tab.store(:local, open_key(tab), none)
    :unkept => tab.set_storage_full(true)
    else => {}
  }

  comb_and_browse(tab)
  names = tab.texts(css(".shelved .name"))
  expect names.size == 2 and names[0] == "Picture 2"
  expect tab.count(css(".shelved:nth-child(1) .badge")) == 1
  while not is_idle(tab) {
    wait(50ms)
    expect tab.texts(css(".shelved .name")) == names
  }
}

test "a damaged picture is listed until it's deleted, even if it was open" {
  set_time_limit(120s)
  tab = open_egg()
  key = open_key(tab)
  tab.store(:local, key, "scribble", is_heard: each(true, false))
  draw(tab, [(1000, 1000)])
  tab.reload()
  expect line_count(tab) == 3 and tab.stored(:local, key) == "scribble"
  expect shelf_names(tab) == ["Egg*", "Damaged picture"]
  delete_picture(tab, "Damaged picture")
  expect shelf_names(tab) == ["Egg*"] and line_count(tab) == 3
}

test "a duplicate is a picture of its own, and making one doesn't change the original" {
  set_time_limit(120s)
  tab = open_egg()
  egg = scene(tab)
  choose(tab, "New", "Bare floor")
  draw(tab, [(1000, 1000)])
  choose(tab, "Pictures", "Duplicate Egg")
  tab.click("Open Egg copy")
  expect scene(tab) == egg
  tab.click("Eraser")
  draw(tab, [(6000, 3600)])
  choose(tab, "Palette", "Clay")
  expect line_count(tab) == 1 and shown_paint(tab, 1) == "#b5482a"
  open_picture(tab, "Egg")
  expect scene(tab) == egg

  open_picture(tab, "Egg copy")
  delete_picture(tab, "Egg copy", answer: "Keep it")
  expect shelf_names(tab) == ["Egg copy*", "Picture 2", "Egg"]
  delete_picture(tab, "Egg copy")
  expect shelf_names(tab) == ["Picture 2*", "Egg"] and line_count(tab) == 1
}

test "a name has 1 to 60 characters, not all blank, and needn't differ from another" {
  set_time_limit(120s)
  tab = open_bare()
  choose(tab, "Pictures", "Rename Picture 1")
  for refused in ["", "   ", "🥚".repeat(61)] {
    tab.type("Name", refused)
    tab.press("enter")
    expect tab.is_disabled("Rename") and shelf_keys(tab) == []
  }

  tab.click("Cancel")
  tab.click("Close")
  name = "🥚".repeat(60)
  rename_picture(tab, "Picture 1", name)
  choose(tab, "New", "Bare floor")
  rename_picture(tab, "Picture 2", name)
  tab.reload()
  expect shelf_names(tab) == ["{name}*", name]
}

test "the keys alone rename, duplicate, open and delete" {
  set_time_limit(120s)
  tab = open_bare()
  tab.press_in("Pictures", "enter")
  expect tab.is_focused("Open Picture 1")
  for key in ["tab", "enter", "escape"] { tab.press(key) }

  expect tab.is_focused("Rename Picture 1")
  for key in ["enter", "e", "b", "enter"] { tab.press(key) }

  expect tab.is_focused("Rename eb")
  for key in ["tab", "enter"] { tab.press(key) }

  expect tab.texts(css(".name")) == ["eb copy", "eb"]
  for key in ["tab", "enter"] { tab.press(key) }

  tab.press_in("Delete", "enter")
  expect tab.texts(css(".name")) == ["eb copy"]
  tab.press_in("Open eb copy", "enter")
  expect tab.is_focused("Pictures") and tab.texts(css("hgroup p")) == ["eb copy"]
}

test "the shelf fits a phone, and answers to a finger" {
  set_time_limit(120s)
  tab = open_blank_tab()
  tab.add_touch_screen()
  tab.resize(340, 700)
  tab.visit("/")
  rename_picture(tab, "Picture 1", "W".repeat(60))
  expect not tab.overflows_horizontally(css("html"))
  for target in ["Pictures", "Duplicate {"W".repeat(60)}"] { tab.tap(target) }

  expect not tab.overflows_horizontally(css(".shelf ul"))
  expect tab.bounding_boxes(css(".shelf button"))
    .all(box => box.x >= 0.0 and box.x + box.width <= 340.0)
  tab.tap("Open {"W".repeat(55)} copy")
  expect tab.texts(css("hgroup p")) == ["{"W".repeat(55)} copy"]
}

test "random use of the shelf doesn't break the page" {
  set_time_limit(240s)
  tab = open_egg()
  choose(tab, "Pictures", "Duplicate Egg")
  tab.run_random_steps(60)
}
