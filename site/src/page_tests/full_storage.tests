// The browser refuses to store any more.
import test_tabs { BrowserTab, css, open_tab, wait }
import ../art/old_saves { svg_before_shelf }
import ../art/picture { Picture }
import ../shelf/packing { Kept, last_stamp, pack }
import ./doodler {
  choose, delete_picture, draw, hold, line_count, open_file, open_key, open_picture, scene,
  shelf_keys, shelf_names, shelf_texts, shown_path, stored_open,
}

with test_tabs

// Two pictures of one dot each. The second is open.
fn open_two() -> BrowserTab {
  tab = open_tab("/")
  for x in [1000, 2000] {
    choose(tab, "New", "Bare floor")
    draw(tab, [(x, 3000)])
  }

  tab
}

fn says_unkept(tab: BrowserTab) -> Bool {
  tab.texts(css(".unkept")).any(text => text.contains("isn't kept"))
}

test "the page says that a change isn't kept, still downloads it, and asks before leaving it" {
  set_time_limit(120s)
  tab = open_two()
  before = shelf_texts(tab)
  tab.set_storage_full(true)
  expect not says_unkept(tab)
  draw(tab, [(4000, 3000), (5000, 3000)])
  wait(10s)
  mine = scene(tab)
  expect says_unkept(tab)
  choose(tab, "Save", "SVG, in color")
  expect tab.downloads()[0].text().contains(shown_path(tab, 2))

  choose(tab, "New", "Whirlpool")
  tab.click("Stay")
  open_picture(tab, "Picture 1")
  tab.click("Stay")
  expect scene(tab) == mine and tab.texts(css(".badge")) == ["Open, not kept"]
  tab.click("Open Picture 1")
  tab.click("Leave anyway")
  expect line_count(tab) == 1 and not says_unkept(tab) and shelf_texts(tab) == before
}

test "a stroke that's still under way can't be left without asking either" {
  set_time_limit(120s)
  tab = open_two()
  tab.set_storage_full(true)
  hold(tab, [(4000, 3000), (5000, 3000)])
  tab.press_in("New", "enter")
  tab.press("enter")
  expect tab.is_visible("Leave anyway") and line_count(tab) == 2
}

test "a rename or a duplicate that can't be kept says so, and changes nothing" {
  set_time_limit(120s)
  tab = open_two()
  before = shelf_texts(tab)
  tab.set_storage_full(true)
  choose(tab, "Pictures", "Duplicate Picture 1")
  expect tab.has_text(css(".shelf .alert"), "no room")
  tab.click("Close")
  choose(tab, "Pictures", "Rename Picture 1")
  expect not tab.has_text(css(".shelf .alert"), "no room")
  tab.type("Name", "A longer name")
  tab.press("enter")
  expect tab.has_text(css(".shelf .alert"), "no room") and shelf_texts(tab) == before
}

test "a picture can be deleted while nothing more can be stored" {
  set_time_limit(120s)
  tab = open_two()
  tab.set_storage_full(true)
  delete_picture(tab, "Picture 1")
  expect shelf_names(tab) == ["Picture 2*"] and shelf_keys(tab).size == 1
}

test "a file opens when it can't be kept, and opening another asks first" {
  set_time_limit(120s)
  tab = open_two()
  tab.set_storage_full(true)
  open_file(tab, "old.svg", svg_before_shelf)
  expect line_count(tab) == 3 and says_unkept(tab)
  open_file(tab, "other.svg", svg_before_shelf)
  tab.click("Stay")
  expect tab.texts(css(".name")) == ["old", "Picture 2", "Picture 1"]
}

// Uses up all that Chromium allows a site, which leaves each tab's own storage working.
fn fill_up(tab: BrowserTab) {
  used = tab.stored_keys(:local).sum(key => key.size + (tab.stored(:local, key)?.size else 0))
  tab.store(:local, "x", "x".repeat(5_242_880 - used - 1))
}

test "a change that isn't kept outlasts a reload, and is kept once a delete has made room" {
  set_time_limit(120s)
  tab = open_two()
  fill_up(tab)
  draw(tab, [(4000, 3000), (5000, 3000)])
  mine = scene(tab)
  tab.reload()
  expect scene(tab) == mine and says_unkept(tab)
  delete_picture(tab, "Picture 1")
  expect not says_unkept(tab) and scene(open_tab("/")) == mine
}

test "a change that isn't kept doesn't overwrite what another tab kept while this one was away" {
  set_time_limit(120s)
  tab = open_two()
  fill_up(tab)
  draw(tab, [(4000, 3000), (5000, 3000)])
  expect says_unkept(tab)
  later = Kept { picture: Picture { ..stored_open(tab), name: "Theirs" }, changed: last_stamp }
  tab.store(:local, "x", none, is_heard: false)
  tab.store(:local, open_key(tab), pack(later), is_heard: false)
  tab.reload()
  expect line_count(tab) == 1 and shelf_names(tab) == ["Theirs*", "Picture 1"]
}
