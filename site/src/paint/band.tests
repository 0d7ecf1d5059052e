// How the brush fares against a thick band of lines.
import ../rules/floor { Floor }
import ../rules/line { Style }
import ../rules/pin { Pin }
import ../rules/point { Point }
import ./painter {
  beads_under, circle, encloses, laid, lead, lift, links, paint, painted_stripes, reaches,
  right_edge, sharpest_turn, tip, wrinkling,
}
import ./stroke { Stroke }
import ./vector { Vector }

const close_places = List.filled_by(16, i => 1500 + 250 * i)

// Whether each of the older lines passes through y = 3600, to the right of the one before.
fn are_in_order(floor: Floor) -> Bool {
  places = floor.lines[..floor.lines.size - 1].filter_map(line => {
    links(line).first_where(((a, b)) => (a.y > 3600.0) != (b.y > 3600.0)).map(((a, _)) => a.x)
  })

  places.size == floor.lines.size - 1 and every i in 1..places.size { places[i - 1] < places[i] }
}

test "a flick combs all 22 stripes, from either side" {
  set_time_limit(120s)
  var floor = laid(:stripes)
  (from, to) = each((800, 8000), (12_000, 4800))
  expect reaches(edit floor, (from, 3600), (to, 3600))
  expect floor.lines.size == 23 and are_in_order(floor)
}

test "a slow drag combs all 22 stripes, and is never stuck" {
  set_time_limit(120s)
  var floor = laid(:stripes), stroke = Stroke(Vector(800.0, 3600.0), Style {})
  for x in 800..=8000 by 20 {
    lead(edit stroke, edit floor, Vector(F64(x), 3600.0))
    expect stroke.stage == :painting
  }

  lift(edit stroke, edit floor)
  expect stroke.stage == :lifted and tip(floor).distance(Vector(8000.0, 3600.0)) <= 100.0
  expect floor.lines.size == 23 and are_in_order(floor)
}

test "sixteen close stripes give way, and bend as smoothly as four" {
  set_time_limit(120s)
  var thick = painted_stripes(close_places), thin = painted_stripes(close_places[..4])
  expect reaches(edit thin, (800, 3600), (8000, 3600))
  expect reaches(edit thick, (800, 3600), (8000, 3600))
  expect sharpest_turn(thick.lines) < 1.15 * sharpest_turn(thin.lines)
  expect wrinkling(thick.lines[..16]) < 1.15 * wrinkling(thin.lines[..4])
}

test "a flick through four stripes takes no more than eight frames' work" {
  var floor = painted_stripes(close_places[..4]), stroke = Stroke(Vector(800.0, 3600.0), Style {})
  stroke.lead_to(Vector(8000.0, 3600.0))
  stroke.release()
  for _ in 0..8 { stroke.advance(edit floor, 150_000) }
  expect stroke.stage == :lifted
}

test "nine rings give way, each still closed and inside the next" {
  set_time_limit(120s)
  var floor = Floor()
  for i in 0..9 {
    _ = paint(edit floor, circle(3000, 3600, 350.0 + 200.0 * F64(i)))
  }

  expect reaches(edit floor, (500, 3600), (6000, 3600))
  expect floor.lines[..9].all(line => line.is_closed)
  for i in 1..9 { expect encloses(floor.lines[i], floor.lines[i - 1]) }
}

test "the brush stops only once all 22 stripes are packed against the edge" {
  set_time_limit(120s)
  var floor = laid(:stripes)
  expect paint(edit floor, [(800, 3600), (12_400, 3600)]) == :stopped
  expect tip(floor).x > 8800.0 and right_edge(floor.lines[21]) >= 12_500
}

test "the brush stops once the stripes are packed against a pin, and then they hold" {
  set_time_limit(120s)
  pin = Pin { at: Point(11_150, 3600) }
  var floor = laid(:stripes), stroke = Stroke(Vector(800.0, 3600.0), Style {})
  floor.add_pin(pin)
  patch = beads_under(pin, floor)
  lead(edit stroke, edit floor, Vector(12_000.0, 3600.0))
  expect stroke.stage == :blocked and tip(floor).x > 7200.0
  expect patch.size >= 6 and beads_under(pin, floor) == patch

  stopped = copy floor
  stroke.lead_to(Vector(12_400.0, 3600.0))
  lift(edit stroke, edit floor)
  expect stroke.stage == :stopped and floor == stopped
}
