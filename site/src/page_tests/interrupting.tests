// Whatever comes between the hand and the brush, what the hand has drawn isn't lost.
import test_tabs { BrowserTab, css, open_tab, wait }
import ../paint/vector { Vector }
import ../rules/pin { Pin }
import ../rules/point { Point }
import ../rules/samples { floor_of, stripe }
import ./doodler {
  extent, flick, hold, is_idle, is_near, lay_stripes, line_count, open_floor, shown_path,
  store_open,
}

with test_tabs

const stripes = 30

fn open_band(pins: [Pin] = []) -> BrowserTab {
  lines = List.filled_by(stripes, i => {
    stripe(Vector(1500.0 + 200.0 * F64(i), 3000.0), 0, beads: 61)
  })

  open_floor(floor_of(lines, pins))
}

// Leaves the brush on its way through the band to 6000, with a second stroke waiting its turn.
fn get_ahead(tab: BrowserTab) {
  flick(tab, (800, 3000), (6000, 3000))
  wait(20ms)
  flick(tab, (9000, 6800), (11_000, 6800))
  expect line_count(tab) == stripes + 1 and extent(tab, stripes + 1).right < 4800
}

type Leaving = reload | close | hide

// Leaves the page, and returns a tab that has just opened it again.
fn come_back(tab: BrowserTab, leaving: Leaving) -> BrowserTab {
  match leaving {
    :reload => {
      tab.reload()
      return tab
    }
    :close => tab.close()
    :hide => tab.hide()
  }

  open_tab("/")
}

test "a stroke outlasts a reload while the brush is still behind" {
  set_time_limit(120s)
  tab = open_tab("/")
  lay_stripes(tab)
  flick(tab, (800, 3600), (8000, 3600))
  wait(200ms)
  expect not is_idle(tab) and line_count(tab) == 23
  tab.reload()
  expect line_count(tab) == 23
}

test "however the page is left while the brush is behind, each stroke is kept in full" {
  set_time_limit(120s)
  tab = open_band()
  get_ahead(tab)
  later = come_back(tab, each(Leaving.all))
  expect line_count(later) == stripes + 2
  expect is_near(extent(later, stripes + 1).right, 6000)
  expect is_near(extent(later, stripes + 2).right, 11_000)
}

test "however the page is left while the button is down, the line so far is kept" {
  set_time_limit(120s)
  tab = open_band()
  hold(tab, [(9000, 6800), (11_000, 6800)])
  later = come_back(tab, each(Leaving.all))
  expect line_count(later) == stripes + 1 and extent(later, stripes + 1).right > 10_800
}

test "a tab that's left with nothing new saves nothing over what it hasn't heard of" {
  set_time_limit(120s)
  tab = open_band()
  theirs = floor_of([stripe(Vector(900.0, 900.0), 0)])
  store_open(tab, theirs, is_heard: false)
  expect line_count(come_back(tab, each(Leaving.all))) == 1
}

test "undo is answered while the brush is still behind" {
  set_time_limit(120s)
  tab = open_tab("/")
  lay_stripes(tab)
  first = shown_path(tab, 1)
  flick(tab, (800, 3600), (8000, 3600))
  wait(200ms)
  expect not is_idle(tab) and shown_path(tab, 1) != first
  tab.click("Undo")
  expect is_idle(tab) and line_count(tab) == 22 and shown_path(tab, 1) == first
}

test "undo takes back only the last stroke, though the brush hasn't got to it" {
  set_time_limit(120s)
  tab = open_band()
  get_ahead(tab)
  tab.press("ctrl+z")
  wait(2s)
  expect line_count(tab) == stripes + 1 and is_near(extent(tab, stripes + 1).right, 6000)
}

test "no tool loses a stroke that's waiting for the brush, and it's still one step to undo" {
  set_time_limit(120s)
  (key, (x, y), lines, pins) = each(
    ("p", (12_000, 3000), stripes + 2, 2),
    ("p", (12_000, 600), stripes + 2, 0),
    ("e", (7300, 700), stripes + 1, 1),
  )
  tab = open_band(pins: [Pin { at: Point(12_000, 600) }])
  get_ahead(tab)
  tab.press(key)
  flick(tab, (x, y), (x, y))
  wait(500ms)
  expect line_count(tab) == lines and tab.count(css(".pin")) == pins
  expect is_near(extent(tab, lines).right, 11_000)
  tab.click("Undo")
  expect line_count(tab) == lines - 1 and tab.count(css(".pin")) == pins
}
