// Lines are drawn as curves, wherever they're shown.
import test_tabs { BrowserTab, css, wait }
import ../art/outline { links_path_of }
import ../art/pixels { Pixels }
import ../art/tracing { corners, paint_round_ring, places_on, straying, turning }
import ../paint/painter { circle }
import ../paint/vector { Vector }
import ../rules/line { Line, Style }
import ../rules/point { Point }
import ../rules/samples { floor_of, half_turn }
import ./doodler {
  download, draw, hold, move_to, open_bare, shown_path, shown_ring, shown_width, store_open,
  stored_open,
}

with test_tabs

const ground = "#fbf3e2ff"
const first_paint = "#e4502eff"

fn open_fine() -> BrowserTab {
  tab = open_bare()
  tab.click("Fine")
  tab
}

fn waves() -> List<(Int, Int)> {
  List.filled_by(61, i => {
    swing = 400.0 * (half_turn * F64(i) / 10.0).sin()
    (3000 + 50 * i, 2000 + swing.round().to_int_clamped(-400, 400))
  })
}

// The first line as it was drawn before lines were curves.
fn in_links(tab: BrowserTab) -> Text { links_path_of(stored_open(tab).floor.lines[0]) }

fn is_smooth(path: Str, most_turn: F64) -> Bool {
  corners(path).all(turn => turn == 0.0) and turning(path).all(turn => turn <= most_turn)
}

test "a small ring turns evenly all the way round, and at its seam" {
  set_time_limit(120s)
  tab = open_fine()
  draw(tab, circle(2000, 2000, 300.0))
  expect shown_path(tab, 1).ends_with("Z") and is_smooth(shown_path(tab, 1), 6.0)
  expect turning(shown_path(tab, 1)).all(turn => turn > 1.0)
  expect turning(in_links(tab)).any(turn => turn > 15.0)
}

test "a wave is smooth while it's painted and afterward, and keeps its ends and its course" {
  set_time_limit(120s)
  tab = open_fine()
  hold(tab, waves()[..31])
  expect places_on(shown_path(tab, 1)).any(place => place.x > 4300.0)
  expect is_smooth(shown_path(tab, 1), 15.0)
  for (x, y) in waves()[31..] { move_to(tab, x, y) }
  tab.pointer_up()
  wait(500ms)

  (path, was) = (shown_path(tab, 1), in_links(tab))
  expect is_smooth(path, 15.0) and turning(was).any(turn => turn > 30.0)
  expect places_on(path).first() == places_on(was).first()
  expect places_on(path).last() == places_on(was).last() and straying(path, was) <= 25.0
}

test "a corner that's painted on purpose is rounded, after a straight side" {
  set_time_limit(120s)
  tab = open_fine()
  draw(tab, [(1500, 3000), (3000, 3000), (3000, 4500)])
  expect is_smooth(shown_path(tab, 1), 15.0)
  side = places_on(shown_path(tab, 1)).filter(place => place.x <= 2500.0)
  expect side[0] == Vector(1500.0, 3000.0) and side.all(place => place.y == 3000.0)
}

test "a straight line stays straight, and a dot stays round" {
  set_time_limit(120s)
  tab = open_fine()
  draw(tab, [(8000, 1000), (11_000, 1000)])
  draw(tab, [(9000, 3000)])
  places = places_on(shown_path(tab, 1))
  expect places.first() == Vector(8000.0, 1000.0) and places.last() == Vector(11_000.0, 1000.0)
  expect places.all(place => place.y == 1000.0)
  expect shown_path(tab, 2) == "M9000,3000Z" and shown_width(tab, 2) == "30"
}

// The places on the first line that are in the pin's ring, or so near that bold paint would show.
fn in_ring(tab: BrowserTab, pin: Vector) -> List<Vector> {
  reach = F64(shown_ring(tab)) + 50.0
  places_on(shown_path(tab, 1), each_piece: 32).filter(place => place.distance(pin) <= reach)
}

test "a curve that's pushed just outside a pin holds still in its ring" {
  set_time_limit(120s)
  tab = open_fine()
  draw(tab, waves())
  (path, pin) = (shown_path(tab, 1), Vector(4000.0, 2000.0))
  tab.click("Pin")
  draw(tab, [(4000, 2000)])
  expect shown_path(tab, 1) == path
  held = in_ring(tab, pin)

  tab.click("Brush")
  draw(tab, [(4300, 900), (4300, 2600)])
  expect straying(shown_path(tab, 1), path) > 300.0
    and corners(shown_path(tab, 1)).all(turn => turn == 0.0)
  expect held.size > 100 and in_ring(tab, pin) == held
}

test "a bold line bends away from the brush, and all its paint in a pin's ring stays" {
  set_time_limit(120s)
  tab = open_bare()
  draw(tab, [(6400, 1000), (6400, 6200)])
  tab.click("Pin")
  draw(tab, [(6400, 3600)])
  (was, pin) = (shown_path(tab, 1), Vector(6400.0, 3600.0))
  (radius, held) = (shown_ring(tab), in_ring(tab, pin))

  tab.click("Brush")
  draw(tab, [(4000, 2600), (9000, 2600)])
  expect straying(shown_path(tab, 1), was) > 2000.0
  expect paint_round_ring(was, 100, pin, radius).size > 500
  expect paint_round_ring(shown_path(tab, 1), 100, pin, radius)
    == paint_round_ring(was, 100, pin, radius)
  expect in_ring(tab, pin) == held
}

fn paths_in(svg: [u8]) -> List<Text> {
  svg.utf8_lossy().split_text("<path d='").list()[1..].map(rest => rest.cut('\'').0)
}

// A pixel is five units.
fn color_at(png: Pixels, place: Vector) -> Text {
  png.color_at(place.rounded().x / 5, place.rounded().y / 5)
}

test "the likeness, both SVGs and the PNG have the floor's curves" {
  set_time_limit(120s)
  tab = open_fine()
  tab.click("Paint 1")
  draw(tab, circle(2000, 2000, 300.0))
  draw(tab, waves())
  draw(tab, [(1500, 3000), (3000, 3000), (3000, 4500)])
  draw(tab, [(8000, 1000), (11_000, 1000)])
  draw(tab, [(9000, 3000)])
  paths = List.filled_by(5, i => shown_path(tab, i + 1))

  tab.click("Pictures")
  expect tab.count(css(".likeness path")) == 5
  for i, path in paths {
    expect tab.attribute(css(".likeness path:nth-of-type({i + 1})"), "d") == path
  }

  tab.click("Close")
  expect paths_in(download(tab, "SVG, in color")) == paths
  expect paths_in(download(tab, "SVG, thin black lines")) == paths
  png = Pixels.of(download(tab, "PNG picture"))
  expect paths.flat_map(path => places_on(path)).all(place => color_at(png, place) == first_paint)
}

// At most bends the paint covers both the curve and the corner that it cuts, so this one is sharp.
test "the PNG goes round a bend, and not into its corner" {
  set_time_limit(120s)
  beads = [Point(919, 1087), Point(1002, 1002), Point(1089, 1084)]
  tab = open_bare()
  store_open(tab, floor_of([Line { beads, style: Style { weight: :fine } }]))

  png = Pixels.of(download(tab, "PNG picture"))
  expect color_at(png, Vector(1002.0, 1002.0)) == ground
  expect color_at(png, Vector(1002.0, 1032.0)) == first_paint
}
