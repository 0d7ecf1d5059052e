// The floor, together with the strokes that are under way on it. A stroke relies on the floor being
// as it left it, so the only way to make any other change is to start a new easel.
import ../rules/change { keeps_rules }
import ../rules/floor { Floor }
import ../rules/line { Style }
import ./engine { Progress }
import ./stroke { Stage, Stroke }
import ./vector { Vector }

// The brush is on the first stroke. A quick hand may begin more before it has caught up.
pub type Easel { pub readonly floor: Floor, pub readonly strokes: List<Stroke> }
  claim if @strokes.first() is some(stroke) { stroke.fits(@floor) }
  claim every i in 1..@strokes.size { @strokes[i].is_new() }
  // Whatever the hand does, the pins hold and the loops keep their contents.
  claim every method { keeps_rules(old @floor, @floor) }
  claim every method except [paint_frame] { identical(@floor, old @floor) }

pub fn Easel.new(take floor: Floor, take strokes: List<Stroke> = []) -> Easel {
  require strokes.all(stroke => stroke.is_new())
  claim identical(result.floor, floor) and identical(result.strokes, strokes)

  Easel { floor, strokes }
}

pub fn Easel.begin_stroke(edit self, at: Vector, style: Style) { @strokes.push(Stroke(at, style)) }

pub fn Easel.lead_stroke(edit self, to: Vector) {
  if edit @strokes.last() is some(stroke) { stroke.lead_to(to) }
}

pub fn Easel.release_stroke(edit self) {
  if edit @strokes.last() is some(stroke) { stroke.release() }
}

// Ends the strokes where they've got to.
pub fn Easel.end_strokes(edit self) { @strokes.clear() }

// The strokes that the brush hasn't come down for yet. They'd fit any floor.
pub fn Easel.waiting_strokes(self) -> List<Stroke> { @strokes.filter(stroke => stroke.is_new()) }

// Drops the last stroke, if the brush hasn't come down for it yet.
pub fn Easel.drop_waiting_stroke(edit self) -> Bool {
  claim result == ((old @strokes).last() is some(stroke) and stroke.is_new())
  claim identical(@strokes[..], (old @strokes)[..old @strokes.size - Int(result)])

  last = @strokes.last() else return false
  last.is_new() and @strokes.pop() is not none
}

// How a frame left its stroke. If the brush came down in it, `landed_on` is the floor to undo to.
pub data Frame { stage: Stage, landed_on: Floor? }

pub fn Easel.paint_frame(edit self) -> Frame {
  require not @strokes.is_empty()
  claim @floor.lines.size == old @floor.lines.size + Int(result.landed_on is not none)
  claim if result.landed_on is some(floor) { identical(floor, old @floor) }
  claim if result.stage is :landing | :refused { identical(@floor, old @floor) }

  // The stroke's own line is painted at the length that it has, so that's right however the stroke
  // ends. Every other line keeps its painted length, and so at least half of it.
  claim every k, line in @floor.lines {
    if k == @floor.lines.size - 1 and result.stage is not :landing | :refused {
      line.painted_length() == line.length_up()
    } else {
      (old @floor).lines.get(k)?.painted_length() == line.painted_length()
    }
  }

  Progress { floor, stroke } = engine.paint_frame(@floor.unchecked(), @strokes[0])
  painted = floor.checked() else panic("the engine returns only a legal floor")
  before = replace(edit @floor, painted)
  has_landed = stroke.has_landed() and not @strokes[0].has_landed()
  frame = Frame { stage: stroke.stage, landed_on: if has_landed { before } else { none } }
  if stroke.stage.is_over { _ = @strokes.remove(0) } else { @strokes[0] = stroke }
  frame
}
