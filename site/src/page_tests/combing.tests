// Pushing through many stripes at once.
import test_tabs { becomes_true, open_tab, wait }
import ../art/tracing { places_on }
import ./doodler {
  draw, extent, flick, hold, is_hint_usual, is_idle, is_near, lay_stripes, line_count, move_to,
  open_bare, shown_length, shown_path, status,
}

with test_tabs

test "the brush lags behind a flick through 22 stripes, is drawn on its way, and catches up" {
  set_time_limit(120s)
  tab = open_tab("/")
  lay_stripes(tab)
  flick(tab, (800, 3600), (8000, 3600))
  wait(150ms)
  expect 2000 < extent(tab, 23).right < 7000
  expect becomes_true(2s, () => is_idle(tab))
  expect is_near(extent(tab, 23).right, 8000) and is_hint_usual(tab)
  for n in 2..=22 { expect extent(tab, n - 1).right < extent(tab, n).right }
}

test "the page says that there's no room only when the stripes are packed against the edge" {
  set_time_limit(120s)
  tab = open_tab("/")
  lay_stripes(tab)
  hold(tab, [(800, 3600), (12_400, 3600)])
  expect becomes_true(3s, () => status(tab).starts_with("No more room"))
  expect extent(tab, 23).right > 8800 and extent(tab, 22).right >= 12_500
}

test "a brush that has packed stripes against the edge is led back out, and undone in one step" {
  set_time_limit(120s)
  tab = open_bare()
  for x in 9600..=12_000 by 400 { draw(tab, [(x, 600), (x, 6600)]) }
  last = shown_path(tab, 7)
  hold(tab, [(8000, 3600), (12_700, 3600)])
  expect becomes_true(2s, () => status(tab).starts_with("No more room"))
  move_to(tab, 10_500, 1500)
  tab.pointer_up()
  expect becomes_true(2s, () => is_idle(tab))
  expect line_count(tab) == 8 and is_near(extent(tab, 8).top, 1500)
  expect is_hint_usual(tab)
  tab.click("Undo")
  expect line_count(tab) == 7 and shown_path(tab, 7) == last
}

test "eight combings wear no line below half, with a reload before each and an undo and redo after" {
  set_time_limit(480s)
  tab = open_tab("/")
  lay_stripes(tab)
  var painted = List.filled_by(22, i => shown_length(tab, i + 1))
  for i, y in [1500, 2550, 3600, 4650, 5700, 2000, 3100, 4200] {
    (from, to) = if i % 2 == 0 { (800, 8800) } else { (12_000, 4000) }
    tab.reload()
    draw(tab, [(from, y), (to, y)])
    expect becomes_true(5s, () => is_idle(tab))
    if i < 2 {
      end = places_on(shown_path(tab, 23 + i)).last()?.rounded() else panic("a line has an end")
      expect is_near(end.x, to) and is_near(end.y, y)
      expect not status(tab).starts_with("No more room")
    }

    painted.push(shown_length(tab, 23 + i))
    tab.click("Undo")
    tab.click("Redo")
    for k, was in painted {
      expect shown_length(tab, k + 1) >= max(was / 2.0, if k < 22 { 3100.0 } else { 0.0 })
    }
  }
}
