// What it means to be on a line's curve, and the proofs that the curve is smooth and keeps the
// line's course. None of it runs.
import ./arithmetic { product_is_at_most }
import ./bend { Bend, Halves, middle_of }
import ./line { Line, is_smooth, max_link }
import ./offset { Offset }
import ./point { Point }

const max_stray = 25

// Any place at all, as fractions: it's at x / scale, y / scale.
pub spec data Place { x: Int, y: Int, scale: Int }

pub spec fn Place.of(point: Point) -> Place { Place { x: point.x, y: point.y, scale: 1 } }
pub spec fn Place.of_halves(at: Halves) -> Place { Place { x: at.x, y: at.y, scale: 2 } }

// The way to a place from another, times both their scales.
pub spec fn Place.from(self, other: Place) -> Offset {
  Offset { x: @x * other.scale - other.x * @scale, y: @y * other.scale - other.y * @scale }
}

// Whether the square of the distance between two places is over `squared`.
pub spec fn Place.is_beyond(self, other: Place, squared: Int) -> Bool {
  @from(other).squared() > squared * @scale * @scale * other.scale * other.scale
}

// Picks a place near a bend, by the weights that it gives to the bend's start, bead and end.
pub spec data Blend { start: Int, bead: Int, end: Int }

pub spec fn Blend.total(self) -> Int { @start + @bead + @end }

pub spec fn place_on(bend: Bend, blend: Blend) -> Place {
  Place {
    x: blend.start * bend.start().x + blend.bead * 2 * bend.bead.x + blend.end * bend.end().x,
    y: blend.start * bend.start().y + blend.bead * 2 * bend.bead.y + blend.end * bend.end().y,
    scale: 2 * blend.total(),
  }
}

// The place that SVG draws, `step / steps` of the way along a quadratic curve.
pub spec fn Blend.on_curve(step: Int, steps: Int) -> Blend {
  rest = steps - step
  Blend { start: rest * rest, bead: 2 * step * rest, end: step * step }
}

// The place that's as far along the two half links that the bend stands for.
spec fn Blend.on_links(step: Int, steps: Int) -> Blend {
  if 2 * step <= steps {
    Blend { start: steps - 2 * step, bead: 2 * step, end: 0 }
  } else {
    Blend { start: 0, bead: 2 * (steps - step), end: 2 * step - steps }
  }
}

// Whether a place is on the curve, on the links, or in the corner between the two.
pub spec fn Blend.is_in_corner(self) -> Bool {
  @start >= 0 and @bead >= 0 and @end >= 0 and @total() > 0 and @bead * @bead >= 4 * @start * @end
}

pub proof fn corner_has_curve_and_links(step: Int, steps: Int) {
  require 0 <= step <= steps and steps > 0
  claim Blend.on_curve(step, steps).is_in_corner() and Blend.on_links(step, steps).is_in_corner()
}

// The place that's `step / steps` of the way along the link from a bead, as a bend and a blend.
spec fn corner_of_link(line: Line, bead: Size, step: Int, steps: Int) -> (Int, Blend) {
  if line.after(bead) == bead { return (bead, Blend { start: 0, bead: steps, end: 0 }) }
  if 2 * step <= steps {
    (bead, Blend { start: 0, bead: steps - 2 * step, end: 2 * step })
  } else {
    (line.after(bead), Blend { start: 2 * (steps - step), bead: 2 * step - steps, end: 0 })
  }
}

// Every place on a link is in the corner at one of its ends. So what's proved of the corners is
// true of the links, as well as the curves.
pub proof fn links_lie_in_corners(line: Line, bead: Size, step: Int, steps: Int) {
  require bead < line.beads.size and 0 <= step <= steps and steps > 0

  spec corner = corner_of_link(line, bead, step, steps)
  spec from = line.beads[bead]
  spec to = line.beads[line.after(bead)]
  claim corner.1.is_in_corner()
    and place_on(Bend.at(line, corner.0), corner.1) == Place {
      x: 2 * ((steps - step) * from.x + step * to.x),
      y: 2 * ((steps - step) * from.y + step * to.y),
      scale: 2 * steps,
    }
}

// The way that the curve is going, which is its derivative.
pub spec fn heading(bend: Bend, step: Int, steps: Int) -> Offset {
  Offset {
    x: (steps - step) * (2 * bend.bead.x - bend.start().x)
      + step * (bend.end().x - 2 * bend.bead.x),
    y: (steps - step) * (2 * bend.bead.y - bend.start().y)
      + step * (bend.end().y - 2 * bend.bead.y),
  }
}

// Each bend begins where the last one ended, and goes on in just the same direction. That includes
// a loop's seam.
pub proof fn bends_join_smoothly(line: Line, bead: Size) {
  require is_smooth(line) and line.beads.size >= 3
  require bead < line.beads.size and line.after(bead) != bead

  spec one = Bend.at(line, bead)
  spec next = Bend.at(line, line.after(bead))
  claim one.end() == next.start()
  claim heading(one, 1, 1) == heading(next, 0, 1) and heading(one, 1, 1) != Offset { x: 0, y: 0 }
}

// A parabola could only have a corner where it stopped and turned back.
pub proof fn no_bend_has_a_corner(line: Line, bead: Size, step: Int, steps: Int) {
  require is_smooth(line) and 0 <= step <= steps and steps > 0
  require bead < line.beads.size and line.before(bead) != bead and line.after(bead) != bead
  claim heading(Bend.at(line, bead), step, steps) != Offset { x: 0, y: 0 }

  (a, b, c) = (line.beads[line.before(bead)], line.beads[bead], line.beads[line.after(bead)])
  gentle_turn_goes_on(b.x - a.x, b.y - a.y, c.x - b.x, c.y - b.y, steps - step, step)
}

proof fn gentle_turn_goes_on(ux: Int, uy: Int, vx: Int, vy: Int, s: Int, t: Int) {
  require ux * vx + uy * vy > 0 and s >= 0 and t >= 0 and s + t > 0
  claim s * ux + t * vx != 0 or s * uy + t * vy != 0
}

pub proof fn open_line_keeps_its_ends(line: Line) {
  require is_smooth(line) and not line.is_closed

  spec last = line.beads.size - 1
  claim Bend.at(line, 0).start() == middle_of(line.beads[0], line.beads[0])
  claim Bend.at(line, last).end() == middle_of(line.beads[last], line.beads[last])
}

// Each place on the curve is near a place on the links, and each on the links is near one on the
// curve.
pub proof fn curve_keeps_its_course(line: Line, bead: Size, step: Int, steps: Int) {
  require is_smooth(line) and bead < line.beads.size and 0 <= step <= steps and steps > 0

  spec bend = Bend.at(line, bead)
  claim not place_on(bend, Blend.on_curve(step, steps))
    .is_beyond(place_on(bend, Blend.on_links(step, steps)), max_stray * max_stray)

  (a, b, c) = (bend.before, bend.bead, bend.after)
  (x, y) = (a.x + c.x - 2 * b.x, a.y + c.y - 2 * b.y)
  prove x * x + y * y <= 2 * max_link * max_link

  // The curve is off the links by (x, y) times half the square of its share of the way from the
  // bend's nearer end.
  (curve, link) =
    (place_on(bend, Blend.on_curve(step, steps)), place_on(bend, Blend.on_links(step, steps)))
  near = min(step, steps - step)
  stray_is_small(curve.from(link), Offset { x, y }, near, steps)
}

proof fn stray_is_small(stray: Offset, way: Offset, near: Int, n: Int) {
  spec factor = 2 * n * near * near

  require 0 <= 2 * near <= n and way.squared() <= 2 * max_link * max_link
  require stray.x == factor * way.x and stray.y == factor * way.y

  claim stray.squared() <= max_stray * max_stray * 16 * n * n * n * n * n * n

  prove stray.squared() == factor * factor * way.squared()
  product_is_at_most(2 * factor, n * n * n, 2 * factor, n * n * n)
}
