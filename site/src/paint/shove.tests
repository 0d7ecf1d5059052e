import ../rules/line { Line }
import ../rules/samples { floor_of, level, ring }

// The shoves from a ram that goes 40 down, from just above a first line at y = 1000.
fn shoves_on(lines: [Line], loop_fade: F64 = bending_fade) -> (Mesh, List<Shove>) {
  floor = floor_of(lines)
  mesh = Mesh.of(floor, :rest, _ => false)
  ram = Ram { from: Vector(900.0, 834.0), heading: Vector(0.0, 1.0), distance: 40.0 }
  shoves = ram.shoves(mesh, Nearby(mesh.nodes), loop_fade: loop_fade)
  (mesh, shoves)
}

test "each line passes on a shove less the room ahead of it, and takes its own beads along" {
  (mesh, shoves) = shoves_on([1000, 1166, 1316, 1507, 1700].map(y => level(500, y)))
  column = shoves.filter(shove => mesh.nodes[shove.id].home.x == 900.0)
  expect column.map(shove => (shove.depth, shove.distance)).sorted_by(((depth, _)) => depth)
    == [(1, 40.0), (2, 40.0), (3, 40.0), (4, 15.0)]
  expect shoves.first_where(shove => shove.id == 0)?.distance == 24.0
}

test "a shove dents a loop, or with the sliding fade moves all of it" {
  (mesh, denting) = shoves_on([ring(Vector(900.0, 1800.0), 800.0)])
  (_, sliding) = shoves_on([ring(Vector(900.0, 1800.0), 800.0)], loop_fade: sliding_fade)
  expect 0 < denting.size < mesh.nodes.size / 2
  expect sliding.size == mesh.nodes.size and sliding.all(shove => shove.distance > 30.0)
}
