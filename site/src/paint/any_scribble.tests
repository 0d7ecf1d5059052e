// Wild scribbles among nested loops, pins and packed lines, painted a frame at a time as the page
// does. School geometry judges each frame, so this also checks that the claims mean what they
// should.
import random
import ../rules/floor { Floor, Shape }
import ../rules/line { Line, Style }
import ../rules/pin { Pin }
import ../rules/point { Point }
import ../rules/samples { direction, floor_of, ring, stripe }
import ./easel { Easel }
import ./forces { on_floor }
import ./painter { has_crossing, is_bare, links, links_in_rings, surrounds, tip }
import ./stroke { Stage }
import ./vector { Vector }

// Which loops each end of the first `count` lines is in, and each pin.
fn sides(floor: Floor, loops: [Int], count: Int) -> List<List<Bool>> {
  loops.map(l => {
    others = floor.lines[..l] + floor.lines[l + 1..count]
    ends = others.flat_map(line => [line.beads[0], line.beads[line.beads.size - 1]])
    (ends + floor.pins.map(pin => pin.at)).map(point => surrounds(floor.lines[l], point))
  })
}

// The beads and the links that are under the pins, and the links that show in their rings.
fn pinned_parts(floor: Floor) -> List<(Vector, Vector)> {
  links_in_rings(floor)
    + floor.lines
      .flat_map(line => line.beads.map(bead => (Vector.of(bead), Vector.of(bead))) + links(line))
      .filter(((a, b)) => is_pinned(floor, a) and is_pinned(floor, b))
}

fn is_pinned(floor: Floor, place: Vector) -> Bool {
  floor.pins.any(pin => Vector.of(pin.at).distance(place) <= F64(pin.reach))
}

// Paints one stroke, checking every frame of it, and returns how it ended.
fn scribble(edit floor: Floor, trail: [Vector]) -> Stage {
  var easel = Easel(floor)
  easel.begin_stroke(trail[0], Style {})
  for place in trail[1..] { easel.lead_stroke(place) }
  easel.release_stroke()

  count = floor.lines.size
  loops = List.filled_by(count, l => l).filter(l => floor.lines[l].is_closed)
  (old_sides, held) = (sides(floor, loops, count), pinned_parts(floor))
  loop {
    stage = easel.paint_frame().stage
    expect easel.floor.pins == floor.pins and pinned_parts(easel.floor) == held
    expect easel.floor.lines[..count].map(line => line.is_closed)
      == floor.lines.map(line => line.is_closed)
    expect sides(easel.floor, loops, count) == old_sides
    if stage.is_over {
      floor = easel.floor
      return stage
    }
  }
}

// Three loops, one in another, with a dot in each.
fn nest(middle: Vector) -> List<Line> {
  [0.0, 350.0, 700.0].flat_map(radius => {
    [Line { beads: [middle.plus(Vector(radius, 0.0)).rounded()] }, ring(middle, radius + 180.0)]
  })
}

type Percent = Int where 0 <= it <= 100
type Offset = Int where -1500 <= it <= 1500
type Radius = Int where 260 <= it <= 600
type Layers = Int where 0 <= it <= 4

// A nest that's anywhere on the floor, wrapped in up to four more loops that are tightly packed.
data Scene { shape: Shape, across: Percent, down: Percent, layers: Layers }

fn Scene.middle(self) -> Vector {
  inset = 1010 + 145 * @layers
  Vector(
    F64(inset + (@shape.width - 2 * inset) * @across / 100),
    F64(inset + (@shape.height - 2 * inset) * @down / 100),
  )
}

fn Scene.place(self, offset: (Offset, Offset)) -> Vector {
  @middle().plus(Vector(F64(offset.0), F64(offset.1)))
}

fn Scene.floor(self) -> Floor {
  wrapping = List.filled_by(@layers, i => ring(@middle(), 1025.0 + 145.0 * F64(i)))
  floor_of(nest(@middle()) + wrapping, shape: @shape)
}

type Doodle =
  | zigzag([(Offset, Offset); 3])
  | circle((Offset, Offset), Radius)
  | pin((Offset, Offset), Radius)

test "nested loops keep their contents, and pins hold, whatever is doodled on them" (
  scene: Scene,
  doodles: [Doodle; 4],
) {
  set_time_limit(120s)
  var floor = scene.floor()
  for doodle in doodles {
    match doodle {
      :zigzag(offsets) => _ = scribble(edit floor, offsets.map(offset => scene.place(offset)))
      :circle(offset, radius) => _ = scribble(edit floor, List.filled_by(19, i => {
        scene.place(offset).plus(direction(20 * i).times(F64(radius)))
      }))
      :pin(offset, reach) => floor.add_pin(Pin { at: scene.place(offset).rounded(), reach })
    }
  }

  expect not has_crossing(floor.lines)
}

// No claim covers a new line in the frame where it lands, or says where that is.
test "a stroke that begins on bare floor ends in just the loops that it began in" (
  scene: Scene,
  from: (Offset, Offset),
  to: (Offset, Offset),
) {
  set_time_limit(120s)
  var floor = scene.floor()
  (before, press) = (copy floor, on_floor(scene.place(from), scene.shape))
  if not is_bare(floor, press) { return }
  expect scribble(edit floor, [press, press.mix(scene.place(to), 0.3)]) != :refused
  for l, line in before.lines {
    if not line.is_closed { continue }
    expect surrounds(floor.lines[l], tip(floor).rounded()) == surrounds(line, press.rounded())
  }
}

test "a nest that's pinned at its heart is dented from outside and within, and lets nothing out" {
  scene = Scene { shape: :wide, across: 50, down: 50, layers: 2 }
  var floor = scene.floor()
  floor.add_pin(Pin { at: scene.middle().rounded() })
  outermost = copy floor.lines[7]
  expect scribble(edit floor, [scene.place((-1500, 0)), scene.middle()]) == :stopped
  expect floor.lines[7] != outermost
  expect scribble(edit floor, [scene.place((0, 700)), scene.place((0, 1500))]) == :lifted
  expect floor.lines[9].beads.all(bead => surrounds(floor.lines[5], bead))
  expect pinned_parts(floor).size > 20 and not has_crossing(floor.lines)
}

// Stripes fill the floor from edge to edge, but for a lane down the middle with three nests in it.
fn crowded_floor() -> Floor {
  stripes = List.filled_by(66, i => {
    stripe(Vector(F64(150 + 160 * i + if i < 33 { 0 } else { 2100 }), 3600.0), 0, beads: 85)
  })

  nests = [1300.0, 3600.0, 5900.0].flat_map(y => nest(Vector(6400.0, y)))
  pins = [(6400, 3600), (7200, 1300), (5000, 5000)].map(((x, y)) => Pin { at: Point(x, y) })
  floor_of(stripes + nests, pins)
}

test "on a floor that's full from edge to edge, scribbles cross nothing and the loops and pins hold" {
  set_time_limit(120s)
  var floor = crowded_floor(), hand = random.new(each(1, 2, 3))
  before = copy floor
  for _ in 0..2 {
    _ = scribble(edit floor, List.filled_by(3, _ => {
      Vector(F64(5000 + hand.below(2800)), F64(1000 + hand.below(5200)))
    }))
  }

  expect before.lines.count(line => not floor.lines.has(line)) >= 10
  expect not has_crossing(floor.lines)
}
