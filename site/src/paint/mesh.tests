// The places of a level line's beads, after the floor has taken a step that was made from a mesh.
import ../rules/samples { floor_of }

fn stepped(
  places: [Int],
  growth: Growth = :rest,
  pins: [Pin] = [],
  is_awake: Bool = true,
) -> List<Int> {
  line = Line { beads: places.map(x => Point(x, 0)) }
  var floor = floor_of([line], pins)
  mesh = Mesh.of(floor, growth, _ => true)
  is_taken =
    floor.step(mesh.motions(floor, mesh.nodes.map(_ => is_awake)), is_painting: growth != :rest)
  if is_taken { floor.lines[0].beads.map(bead => Int(bead.x)) } else { [] }
}

test "a stretched link gains a bead, and a squeezed run loses one" {
  expect stepped([0, 80, 200, 280]) == [0, 80, 140, 200, 280]
  expect stepped([0, 50, 100, 150, 230, 310, 390, 470, 550, 630])
    == [0, 75, 150, 230, 310, 390, 470, 550, 630]
}

test "a line that nothing woke keeps its beads, however they're spaced" {
  places = [0, 50, 100, 150, 230, 350, 430, 510, 590, 670]
  expect stepped(places) != places and stepped(places, is_awake: false) == places
}

test "a link that a pin holds is left alone" {
  expect stepped([0, 80, 200, 280], pins: [Pin { at: Point(0, 0) }]) == [0, 80, 200, 280]
}

test "the wet end slides, or gains a bead" {
  expect stepped([0, 40], growth: :slide(Vector(80.0, 0.0))) == [0, 80]
  expect stepped([0, 80], growth: :extend(Vector(120.0, 0.0))) == [0, 80, 120]
}
