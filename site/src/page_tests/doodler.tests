// A doodler's hand and eyes, for the page tests. Places are in the floor's units.
import json
import test_tabs { BrowserTab, becomes_true, css, open_blank_tab, open_tab, wait }
import ../art/picture { Name, Picture }
import ../art/tracing { length_of, places_on }
import ../paint/painter { circle }
import ../rules/floor { Floor }
import ../rules/point { Point }
import ../shelf/packing { Kept, pack, unpack }

pub fn open_bare() -> BrowserTab {
  tab = open_tab("/")
  choose(tab, "New", "Bare floor")
  tab
}

// Opens the page with this floor as the one picture on the shelf.
pub fn open_floor(floor: Floor) -> BrowserTab {
  tab = open_blank_tab()
  tab.store(:local, "picture/given", packed("Picture 1", floor))
  tab.visit("/")
  tab
}

fn packed(name: Name, floor: Floor) -> Text {
  pack(Kept { picture: Picture { name, palette: :playroom, floor }, changed: 1 })
}

// A fine ring with a bold dot in it, and a pin on the ring.
pub fn open_egg() -> BrowserTab {
  tab = open_bare()
  tab.click("Fine")
  draw(tab, circle(6000, 3600, 900.0))
  tab.click("Bold")
  draw(tab, [(6000, 3600)])
  tab.click("Pin")
  draw(tab, [(6900, 3600)])
  tab.click("Brush")
  expect shown_path(tab, 1).ends_with("Z") and line_count(tab) == 2 and tab.count(css(".pin")) == 1
  rename_picture(tab, "Picture 1", "Egg")
  tab
}

pub fn choose(tab: BrowserTab, menu: Str, item: Str) {
  tab.click(menu)
  tab.click(item)
}

pub fn lay_stripes(tab: BrowserTab) {
  choose(tab, "New", "Stripes to comb")
  expect becomes_true(10s, () => line_count(tab) == 22 and is_idle(tab))
}

// The names on the shelf, in order. The open picture's has a star.
pub fn shelf_names(tab: BrowserTab) -> List<Text> {
  tab.click("Pictures")
  var names = tab.texts(css(".shelved .name"))
  for i in 0..names.size {
    if tab.count(css(".shelved:nth-child({i + 1}) .badge")) == 1 { names[i].add("*") }
  }

  tab.click("Close")
  names
}

pub fn open_picture(tab: BrowserTab, name: Str) { choose(tab, "Pictures", "Open {name}") }

pub fn open_file(tab: BrowserTab, name: Str, contents: [u8]) {
  tab.add_file(name, "image/svg+xml", contents)
  tab.click("Pictures")
  tab.type(css("input[type=file]"), name)
  wait(200ms)
}

pub fn download(tab: BrowserTab, choice: Str) -> List<u8> {
  count = tab.downloads().size
  choose(tab, "Save", choice)
  expect becomes_true(10s, () => tab.downloads().size > count)
  tab.downloads()[count].body
}

pub fn rename_picture(tab: BrowserTab, was: Str, name: Str) {
  choose(tab, "Pictures", "Rename {was}")
  tab.type("Name", name)
  tab.press("enter")
  tab.click("Close")
}

pub fn delete_picture(tab: BrowserTab, name: Str, answer: Str = "Delete") {
  choose(tab, "Pictures", "Delete {name}")
  tab.click(answer)
  tab.click("Close")
}

// The key in the browser's storage of the picture that a tab has open.
pub fn open_key(tab: BrowserTab) -> Text {
  bookmark = tab.stored(:session, "open") else panic("a tab always has a picture open")
  json.parse(bookmark).at("id").text()
}

// The open picture as the browser has it.
pub fn stored_open(tab: BrowserTab) -> Picture {
  unpack(tab.stored(:local, open_key(tab)) else "")?.picture else panic("the picture is kept")
}

pub fn shelf_texts(tab: BrowserTab) -> List<Text?> {
  shelf_keys(tab).map(key => tab.stored(:local, key))
}

pub fn shelf_keys(tab: BrowserTab) -> List<Text> {
  tab.stored_keys(:local).filter(key => key.starts_with("picture"))
}

// Keeps this floor as the tab's open picture, as another tab would.
pub fn store_open(tab: BrowserTab, floor: Floor, is_heard: Bool = true) {
  tab.store(:local, open_key(tab), packed("Theirs", floor), is_heard: is_heard)
}

pub fn move_to(tab: BrowserTab, x: Int, y: Int) { tab.point_at(css(".floor"), F64(x), F64(y)) }

// Presses at the first place, and moves through the rest without letting go.
pub fn hold(tab: BrowserTab, places: [(Int, Int)]) {
  for i, (x, y) in places {
    move_to(tab, x, y)
    if i == 0 { tab.pointer_down() }
  }

  wait(500ms)
}

pub fn draw(tab: BrowserTab, places: [(Int, Int)]) {
  hold(tab, places)
  tab.pointer_up()
  wait(100ms)
}

// A straight drag, or a click, that's over before the brush's next frame.
pub fn flick(tab: BrowserTab, from: (Int, Int), to: (Int, Int)) {
  move_to(tab, from.0, from.1)
  tab.pointer_down()
  move_to(tab, to.0, to.1)
  tab.pointer_up()
}

pub fn is_idle(tab: BrowserTab) -> Bool { tab.count(css(".brush")) == 0 }

pub fn status(tab: BrowserTab) -> Text { tab.texts(css(".hint")).join("") }
pub fn is_hint_usual(tab: BrowserTab) -> Bool { status(tab).starts_with("Drag straight") }

// The floor's lines have the class "stripe", and are numbered from 1, the oldest first.
pub fn line_count(tab: BrowserTab) -> Int { tab.count(css(".stripe")) }

fn line_attribute(tab: BrowserTab, number: Int, name: Str) -> Text {
  tab.attribute(css(".stripe:nth-of-type({number})"), name) else panic("no such attribute")
}

pub fn shown_path(tab: BrowserTab, number: Int) -> Text { line_attribute(tab, number, "d") }
pub fn shown_paint(tab: BrowserTab, number: Int) -> Text { line_attribute(tab, number, "stroke") }

pub fn shown_width(tab: BrowserTab, number: Int) -> Text {
  line_attribute(tab, number, "stroke-width")
}

// The radius of the ring of the floor's only pin.
pub fn shown_ring(tab: BrowserTab) -> Int {
  tab.attribute(css(".pin-ring"), "r")?.to_int() else panic("the pin has a ring")
}

// All that the floor shows: its shape and ground, each line's path, paint and width, and each pin.
pub fn scene(tab: BrowserTab) -> List<Text> {
  var parts = ["viewBox", "style"].filter_map(name => tab.attribute(css(".floor"), name))
  for n in 1..=line_count(tab) {
    parts.extend([shown_path(tab, n), shown_paint(tab, n), shown_width(tab, n)])
  }

  for n in 1..=tab.count(css(".pin")) {
    parts.push(tab.attribute(css(".pin:nth-of-type({n})"), "transform") else "")
    parts.push(tab.attribute(css(".pin:nth-of-type({n}) .pin-ring"), "r") else "")
  }

  parts
}

pub data Extent { left: Int, top: Int, right: Int, bottom: Int }

// The length of a line as the page draws it, along its curve.
pub fn shown_length(tab: BrowserTab, number: Int) -> F64 { length_of(shown_path(tab, number)) }

pub fn extent(tab: BrowserTab, number: Int) -> Extent {
  var box = Extent { left: 99_999, top: 99_999, right: 0, bottom: 0 }
  for place in places_on(shown_path(tab, number)) {
    Point { x, y } = place.rounded()
    box = Extent {
      left: min(box.left, x),
      top: min(box.top, y),
      right: max(box.right, x),
      bottom: max(box.bottom, y),
    }
  }

  box
}

// A pointer is only as exact as a pixel, and the brush as half a stride.
pub fn is_near(value: Int, expected: Int) -> Bool { (value - expected).abs() <= 35 }
