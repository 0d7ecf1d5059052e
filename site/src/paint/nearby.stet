// Finds the nodes near a place, without looking at them all.
import ../rules/point { long_side }
import ./node { Node, NodeId }
import ./vector { Vector }

const cell_size = 240
const grid_side = long_side / cell_size + 1
const nobody = -1

// Each cell has a chain of nodes, which starts in `first` and goes on through `next`.
pub type Nearby { first: List<i32>, next: List<i32> }

pub fn Nearby.new(nodes: [Node]) -> Nearby {
  var first = List.filled(grid_side * grid_side, i32(nobody)), next = List<i32>()
  for id, node in nodes {
    cell = band(node.home.y) * grid_side + band(node.home.x)
    next.push(first[cell])
    first[cell] = i32(id)
  }

  Nearby { first, next }
}

fn band(coordinate: F64) -> Int {
  (coordinate / F64(cell_size)).to_int_clamped(0, grid_side - 1)
}

// Visits every node whose home is within `radius`, and some that are a little further.
pub fn Nearby.visit(self, place: Vector, radius: F64, visitor: fn(NodeId)) {
  for row in band(place.y - radius)..=band(place.y + radius) {
    for column in band(place.x - radius)..=band(place.x + radius) {
      var id = @first[row * grid_side + column]
      while id != nobody {
        visitor(Int(id))
        id = @next[id]
      }
    }
  }
}
