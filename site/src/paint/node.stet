// A bead, as the physics moves it in one step.
import ./vector { Vector }

pub type NodeId = Int where 0 <= it < 1_000_000

pub data Node {
  at: Vector,
  // Where it was when the step began.
  home: Vector,
  // The old beads that it comes from. They're the same one, unless two were merged.
  first: Size,
  last: Size,
  // It has to stay within `slack` of `anchor`, or the floor would refuse the step as a jump.
  anchor: Vector,
  slack: F64,
  line: Size = 0,
  // At the end of an open line, these name the node itself.
  previous: NodeId = 0,
  next: NodeId = 0,
  // The brush is holding it, or else it has to stay because of a pin (see `must_stay`).
  is_fixed: Bool = false,
  // This step made it or placed it, by a split, a merge or the brush.
  is_new: Bool = false,
}

pub fn Node.placed(self, at: Vector) -> Node { Node { ..self, at, home: at, is_new: true } }

// Whether this is the end that the brush is striding with. No other node is both fixed and new.
pub fn Node.is_tip(self) -> Bool { @is_fixed and @is_new }

// One line's nodes.
pub data Run { start: NodeId, end: NodeId, is_closed: Bool }
