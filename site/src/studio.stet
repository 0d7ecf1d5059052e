// The picture, and the strokes that are still being painted on it.
import ./art/theme { Theme }
import ./paint/engine
import ./paint/stroke { Stroke }
import ./paint/vector { Vector }
import ./rules/floor { Floor }
import ./rules/line { Style, paint_count }

pub var floor = Floor()
pub var theme = Theme.playroom

// The brush is on the first of these. A quick hand may begin more before it has caught up.
pub var strokes: List<Stroke> = []

pub fn begin_stroke(at: Vector) {
  @strokes.push(Stroke(at, Style { paint: @floor.lines.size % paint_count }))
}

pub fn lead_stroke(to: Vector) {
  if edit @strokes.last() is some(stroke) { stroke.lead_to(to) }
}

pub fn release_stroke() {
  if edit @strokes.last() is some(stroke) { stroke.release() }
}

task paint {
  run while @strokes.first() is some(stroke) and stroke.is_busy()

  loop {
    _ = await Window.next_frame()
    paint_frame()
  }
}

fn paint_frame() {
  if @strokes.is_empty() { return }
  progress = engine.paint_frame(@floor.picture(), @strokes[0])
  @floor = progress.picture.checked() else panic("the engine returns only a floor's picture")
  @strokes[0] = progress.stroke
  if @strokes[0].stage.is_over { _ = @strokes.remove(0) }
}
