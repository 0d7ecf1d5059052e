// The picture, and the strokes that are still being painted on it.
import extra/undo
import ./art/theme { Theme }
import ./kit
import ./paint/engine
import ./paint/stroke { Stage, Stroke }
import ./paint/vector { Vector }
import ./rules/floor { Floor }
import ./rules/pin { Pin }

pub table News | text: Str {
  stopped      | "No more room that way. The brush stops, and the old lines hold."
  refused      | "There's no room to put the brush down there."
  closed       | "Loop closed. Whatever is inside it will stay inside."
}

pub var floor = Floor()
pub var theme = Theme.playroom
pub var news: News? = none

// The brush is on the first of these. A quick hand may begin more before it has caught up.
pub var strokes: List<Stroke> = []

var history = undo.History<Floor>.new(max_steps: 100)

pub live can_undo = @history.can_undo()
pub live can_redo = @history.can_redo()

pub fn pick_theme(picked: Theme) { @theme = picked }

pub fn begin_stroke(at: Vector) {
  last = if @strokes.last() is some(stroke) {
    some(stroke.style)
  } else {
    @floor.lines.last()?.style
  }

  @strokes.push(Stroke(at, kit.style_after(last)))
}

pub fn lead_stroke(to: Vector) {
  if edit @strokes.last() is some(stroke) { stroke.lead_to(to) }
}

pub fn release_stroke() {
  if edit @strokes.last() is some(stroke) { stroke.release() }
}

task paint {
  run while @strokes.first() is some(stroke) and stroke.is_busy()

  loop {
    _ = await Window.next_frame()
    paint_frame()
  }
}

fn paint_frame() {
  if @strokes.is_empty() { return }
  progress = engine.paint_frame(@floor.picture(), @strokes[0])
  if @strokes[0].stage == :landing and progress.stroke.stage != :refused { @history.record(@floor) }
  @floor = progress.picture.checked() else panic("the engine returns only a floor's picture")
  @strokes[0] = progress.stroke
  @news = news_of(progress.stroke.stage)
  if @strokes[0].stage.is_over { _ = @strokes.remove(0) }
}

pub fn add_pin(pin: Pin) {
  begin_change()
  @floor.add_pin(pin)
}

pub fn remove_pin(index: Size) {
  begin_change()
  @floor.remove_pin(index)
}

pub fn remove_line(index: Size) {
  begin_change()
  @floor.remove_line(index)
}

pub fn go_back() {
  end_strokes()
  @history.undo(edit @floor)
}

pub fn go_forward() {
  end_strokes()
  @history.redo(edit @floor)
}

fn begin_change() {
  end_strokes()
  @history.record(@floor)
}

// Any other change ends the strokes where they've got to.
fn end_strokes() {
  @strokes = []
  @news = none
}

table news_of(stage: Stage) -> News? {
  :blocked or :stopped => :stopped
  :refused             => :refused
  :closed              => :closed
  else                 => none
}

task fade_news {
  run while @news is not none and @strokes.is_empty()
  restart on @news

  await sleep(3s)
  @news = none
}
