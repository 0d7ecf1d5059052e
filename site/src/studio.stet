// The picture, and the strokes that are still being painted on it.
import storage
import extra/undo
import ./art/theme { Theme }
import ./kit
import ./paint/engine
import ./paint/starter { Starter }
import ./paint/stroke { Stage, Stroke }
import ./paint/vector { Vector }
import ./rules/floor { Floor }
import ./rules/pin { Pin }

pub table News | text: Str {
  stopped      | "No more room that way. The brush stops, and the old lines hold."
  refused      | "There's no room to put the brush down there."
  closed       | "Loop closed. Whatever is inside it will stay inside."
}

live saved = storage.slot("picture", Floor().picture(), on.outside_change: adopt_saved())
live saved_theme = storage.slot("theme", Theme.playroom)

pub live theme = @saved_theme.value
pub var floor = @saved.value.checked() else Floor()
pub var news: News? = none

// The brush is on the first of these. A quick hand may begin more before it has caught up.
pub var strokes: List<Stroke> = []

// Whether those strokes are a starter's, and not the doodler's.
pub var is_playing = false

var history = undo.History<Floor>.new(max_steps: 100)

pub live can_undo = @history.can_undo()
pub live can_redo = @history.can_redo()

pub fn pick_theme(picked: Theme) { @saved_theme.set(picked) }

pub fn start_over(starter: Starter) {
  begin_change()
  play(starter)
  save()
}

task greet {
  if @saved.found is none { play(:currents) }
}

// A new floor takes the shape that suits the window.
fn play(starter: Starter) {
  (width, height) = Window.size()
  script = starter.script(if height > width { :tall } else { :wide })
  @floor = script.floor
  @strokes = script.strokes
  @is_playing = not @strokes.is_empty()
}

pub fn begin_stroke(at: Vector) {
  if @is_playing { end_strokes() }
  last = if @strokes.last() is some(stroke) {
    some(stroke.style)
  } else {
    @floor.lines.last()?.style
  }

  @strokes.push(Stroke(at, kit.style_after(last)))
}

pub fn lead_stroke(to: Vector) {
  if edit @strokes.last() is some(stroke) { stroke.lead_to(to) }
}

pub fn release_stroke() {
  if edit @strokes.last() is some(stroke) { stroke.release() }
}

task paint {
  run while @strokes.first() is some(stroke) and stroke.is_busy()

  loop {
    _ = await Window.next_frame()
    paint_frame()
  }
}

fn paint_frame() {
  if @strokes.is_empty() { return }
  progress = engine.paint_frame(@floor.picture(), @strokes[0])
  has_landed = @strokes[0].stage == :landing and progress.stroke.stage is not :landing | :refused
  if has_landed and not @is_playing { @history.record(@floor) }
  @floor = progress.picture.checked() else panic("the engine returns only a floor's picture")
  @strokes[0] = progress.stroke
  if not @is_playing { @news = news_of(progress.stroke.stage) }
  if @strokes[0].stage.is_over {
    _ = @strokes.remove(0)
    if @strokes.is_empty() { @is_playing = false }
    save()
  }
}

pub fn add_pin(pin: Pin) {
  begin_change()
  @floor.add_pin(pin)
  save()
}

pub fn remove_pin(index: Size) {
  begin_change()
  @floor.remove_pin(index)
  save()
}

pub fn remove_line(index: Size) {
  begin_change()
  @floor.remove_line(index)
  save()
}

pub fn go_back() {
  if not @can_undo { return }
  end_strokes()
  @history.undo(edit @floor)
  save()
}

pub fn go_forward() {
  if not @can_redo { return }
  end_strokes()
  @history.redo(edit @floor)
  save()
}

fn begin_change() {
  end_strokes()
  @history.record(@floor)
}

// Any other change ends the strokes where they've got to.
fn end_strokes() {
  @strokes = []
  @is_playing = false
  @news = none
}

fn save() { @saved.set(@floor.picture()) }

// Takes up what another tab has painted. Undo would erase that, so the history starts again.
fn adopt_saved() {
  @floor = @saved.found?.checked() else return
  end_strokes()
  @history.clear()
}

table news_of(stage: Stage) -> News? {
  :blocked or :stopped => :stopped
  :refused             => :refused
  :closed              => :closed
  else                 => none
}

task fade_news {
  run while @news is not none and @strokes.is_empty()
  restart on @news

  await sleep(3s)
  @news = none
}
