// The picture, and the strokes that are still being painted on it.
import ./art/theme { Theme }
import ./paint/stroke { Stroke }
import ./paint/vector { Vector }
import ./rules/floor { Floor }
import ./rules/line { Style, paint_count }

// About as much as the physics can do in a frame.
const work_per_frame = 120_000

pub var floor = Floor()
pub var theme = Theme.playroom

// The brush is on the first of these. A quick hand may begin more before it has caught up.
pub var strokes: List<Stroke> = []

pub fn begin_stroke(at: Vector) {
  @strokes.push(Stroke(at, Style { paint: @floor.lines.size % paint_count }))
}

pub fn lead_stroke(to: Vector) {
  if edit @strokes.last() is some(stroke) { stroke.lead_to(to) }
}

pub fn release_stroke() {
  if edit @strokes.last() is some(stroke) { stroke.release() }
}

task paint {
  run while @strokes.first() is some(stroke) and stroke.is_busy()

  loop {
    _ = await Window.next_frame()
    paint_frame()
  }
}

fn paint_frame() {
  if @strokes.is_empty() { return }
  @strokes[0].advance(edit @floor, work_per_frame)
  if @strokes[0].stage.is_over { _ = @strokes.remove(0) }
}
