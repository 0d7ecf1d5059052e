// The open picture, and the strokes that are still being painted on it. Nothing here saves it, so
// the doodler's changes go through editing.stet.
import extra/undo
import ./art/palette { Palette }
import ./art/picture { Name, Picture }
import ./kit
import ./paint/easel { Easel }
import ./paint/pattern { Pattern }
import ./paint/stroke { Stage, Stroke }
import ./paint/vector { Vector }
import ./rules/floor { Floor }

pub table News | text: Str {
  stopped      | "No more room that way. The brush stops, and the old lines hold."
  refused      | "There's no room to put the brush down there."
  closed       | "Loop closed. Whatever is inside it will stay inside."
}

pub var name: Name = "Picture 1"
pub var palette = Palette.playroom
pub var news: News? = none

var easel = Easel(Floor())
pub live floor = @easel.floor
pub live strokes = @easel.strokes
pub live is_brush_busy = @strokes.first() is some(stroke) and stroke.is_busy()

// Whether those strokes are a pattern's, and not the doodler's.
pub var is_playing = false

var history = undo.History<Floor>.new(max_steps: 100)

pub live can_undo = @history.can_undo()
pub live can_redo = @history.can_redo()

pub fn picture() -> Picture { Picture { name: @name, palette: @palette, floor: @floor } }

// Undo would bring back another picture, or erase another tab's work, so the history starts again.
pub fn show(shown: Picture, take to_play: List<Stroke> = []) {
  relabel(shown.name, shown.palette)
  set_easel(Easel(shown.floor, to_play))
  @is_playing = not @strokes.is_empty()
  @history.clear()
}

pub fn relabel(new_name: Name, new_palette: Palette) {
  @name = new_name
  @palette = new_palette
}

// A new floor takes the shape that suits the window.
pub fn play(pattern: Pattern, new_name: Name, new_palette: Palette) {
  (width, height) = Window.size()
  script = pattern.script(if height > width { :tall } else { :wide })
  show(Picture { name: new_name, palette: new_palette, floor: script.floor }, script.strokes)
}

pub fn begin_stroke(at: Vector) {
  if @is_playing { stop_playing() }
  last = if @strokes.last() is some(stroke) {
    some(stroke.style)
  } else {
    @floor.lines.last()?.style
  }

  @easel.begin_stroke(at, kit.style_after(last))
}

fn stop_playing() {
  @easel.end_strokes()
  @is_playing = false
}

pub fn lead_stroke(to: Vector) { @easel.lead_stroke(to) }
pub fn release_stroke() { @easel.release_stroke() }

// What one frame of painting came to.
pub data Painted { has_doodler_landed: Bool = false, is_stroke_over: Bool }

pub fn paint_frame() -> Painted {
  frame = @easel.paint_frame()
  var painted = Painted { is_stroke_over: frame.stage.is_over }
  if @is_playing {
    @is_playing = not @strokes.is_empty()
    return painted
  }

  if frame.landed_on is some(before) {
    @history.record(before)
    painted.has_doodler_landed = true
  }

  @news = news_of(frame.stage)
  painted
}

// The doodler's strokes that are still waiting get painted afterward.
pub fn use_tool(change: fn(edit Floor)) {
  waiting = if @is_playing { List<Stroke>() } else { @easel.waiting_strokes() }
  @history.record(@floor)
  change_floor(change, waiting)
}

// These two return whether they changed the floor.
pub fn go_back() -> Bool {
  // A stroke isn't in the history until it lands.
  if not @is_playing and @easel.drop_waiting_stroke() { return false }
  if not @can_undo { return false }
  change_floor((edit it) => { @history.undo(edit it) })
  true
}

pub fn go_forward() -> Bool {
  if not @can_redo { return false }
  change_floor((edit it) => { @history.redo(edit it) })
  true
}

fn change_floor(change: fn(edit Floor), take waiting: List<Stroke> = []) {
  var changed = copy @floor
  change(edit changed)
  set_easel(Easel(changed, waiting))
}

// The old easel's strokes end where they've got to.
fn set_easel(take next: Easel) {
  @easel = next
  @is_playing = false
  @news = none
}

table news_of(stage: Stage) -> News? {
  :blocked or :stopped => :stopped
  :refused             => :refused
  :closed              => :closed
  else                 => none
}

task fade_news {
  run while @news is not none and @strokes.is_empty()
  restart on @news

  await sleep(3s)
  @news = none
}
