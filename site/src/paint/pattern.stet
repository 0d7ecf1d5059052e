// Patterns to begin from. They're only a hand's movements, and the same brush paints them.
import ../rules/floor { Floor, Shape }
import ../rules/line { Style, paint_count }
import ../rules/pin { Pin }
import ./stroke { Stroke }
import ./vector { Vector }

pub table Pattern | label: Str {
  bare            | "Bare floor"
  currents        | "Currents"
  stripes         | "Stripes to comb"
  whirlpool       | "Whirlpool"
  garden          | "Rock garden"
}

// Steps in each frame. The groundwork goes down quickly, and the pushing slowly enough to watch.
const quick = 36
const slow = 4
const full_turn = 6.2832

// A floor, and the strokes to play on it.
pub data Script { floor: Floor, strokes: List<Stroke> = [] }

pub fn Pattern.script(self, shape: Shape) -> Script {
  var script = Script { floor: Floor(shape) }
  match self {
    :bare => return script
    :currents => script.add_currents()
    :stripes => script.add_stripes()
    :whirlpool => script.add_whirlpool()
    :garden => script.add_garden()
  }

  script
}

fn Script.add_currents(edit self) {
  for row in 0..10 {
    @add_curve(
      quick,
      t => Vector(600.0 + 11_600.0 * t, 2300.0 + 290.0 * F64(row) + 520.0 * (t * 7.0 + 0.6).sin()),
    )
  }

  @add_pebble(Vector(6300.0, 5900.0))
  @add_pebble(Vector(11_300.0, 1150.0))
  @add_curve(slow, t => Vector(6600.0, 4200.0).plus(Vector.at_angle(1.9 + 2.3 * t).times(2500.0)))
  @add_curve(slow, t => Vector(800.0, 2900.0).plus(Vector.at_angle(-1.6 + 2.3 * t).times(2000.0)))
  @add_curve(slow, t => Vector(7600.0, 2800.0).plus(Vector.at_angle(-1.3 + 2.4 * t).times(2300.0)))
}

fn Script.add_stripes(edit self) {
  for column in 0..22 {
    @add_curve(quick, t => Vector(1700.0 + 450.0 * F64(column), 500.0 + 6200.0 * t))
  }
}

fn Script.add_whirlpool(edit self) {
  for row in 0..5 {
    @add_curve(quick, t => Vector(600.0 + 11_600.0 * t, 2700.0 + 450.0 * F64(row)))
  }

  for start in [-full_turn / 4.0, full_turn / 4.0] {
    @add_curve(
      slow,
      t => Vector(6400.0, 3600.0).plus(Vector.at_angle(start + 5.2 * t).times(2300.0 - 1500.0 * t)),
    )
  }
}

fn Script.add_garden(edit self) {
  for (rock, reach) in [
    (Vector(2700.0, 2500.0), 650), (Vector(6500.0, 4900.0), 420), (Vector(10_200.0, 2200.0), 800),
  ] {
    @floor.add_pin(Pin { at: @fitted(rock).rounded(), reach })

    for ring in 0..4 { @add_ring(rock, F64(reach) + 640.0 - 170.0 * F64(ring)) }
  }

  for row in 0..6 {
    @add_curve(
      3 * slow,
      t => Vector(
        500.0 + 11_800.0 * t,
        3300.0 + 200.0 * F64(row) - 1500.0 * ((t - 0.51) * 10.0).cos(),
      ),
    )
  }
}

fn Script.add_pebble(edit self, middle: Vector) {
  @add_curve(quick, _ => middle)
  for ring in 1..=3 { @add_ring(middle, 120.0 + 175.0 * F64(ring)) }
}

fn Script.add_ring(edit self, middle: Vector, radius: F64) {
  @add_curve(2 * slow, t => middle.plus(Vector.at_angle(1.05 * full_turn * t).times(radius)))
}

// Adds the stroke that follows a curve from t = 0 to t = 1.
fn Script.add_curve(edit self, pace: Int, curve: fn(F64) -> Vector) {
  trail = List.filled_by(121, i => @fitted(curve(F64(i) / 120.0)))
  @strokes.push(Stroke {
    style: Style { paint: @strokes.size % paint_count },
    trail,
    pace,
    is_released: true,
  })
}

// The patterns are laid out for a wide floor, and flipped for a tall one.
fn Script.fitted(self, place: Vector) -> Vector {
  if @floor.shape == :wide { place } else { Vector(place.y, place.x) }
}
