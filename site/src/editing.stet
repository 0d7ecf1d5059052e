// The doodler's changes to the open picture, and when each is saved. The studio makes a change, and
// keeping.stet writes it. A stroke is saved as it ends or the page is left, and the rest at once.
import ./art/palette { Palette }
import ./art/picture { Name }
import ./keeping
import ./rules/floor { Floor }
import ./rules/pin { Pin }
import ./studio

// As the page is left, the brush gets this many frames' work at once, which takes a few seconds.
const frames_on_leaving = 200

task paint {
  run while studio.is_brush_busy

  loop {
    _ = await Window.next_frame()
    paint_frame()
  }
}

// A page that's hidden gets no more frames, and may never be shown again.
task save_on_leaving {
  loop {
    await Window.wait_for(["visibilitychange"])
    if Window.is_visible() or studio.is_playing or studio.strokes.is_empty() { continue }

    // The browser may not wait for the brush to catch up.
    keeping.save()
    for _ in 0..frames_on_leaving { paint_frame() }
    keeping.save()
  }
}

fn paint_frame() {
  if not studio.is_brush_busy { return }
  painted = studio.paint_frame()
  if painted.has_doodler_landed { keeping.touch() }
  if painted.is_stroke_over { keeping.save() }
}

pub fn add_pin(pin: Pin) { use_tool((edit it) => it.add_pin(pin)) }
pub fn remove_pin(index: Size) { use_tool((edit it) => it.remove_pin(index)) }
pub fn remove_line(index: Size) { use_tool((edit it) => it.remove_line(index)) }

fn use_tool(change: fn(edit Floor)) {
  studio.use_tool(change)
  keeping.touch()
  keeping.save()
}

pub fn undo() {
  if studio.go_back() { keeping.save() }
}

pub fn redo() {
  if studio.go_forward() { keeping.save() }
}

pub fn pick_palette(palette: Palette) {
  // The floor is saved with its palette and name, so it mustn't be older than another tab's.
  keeping.catch_up()
  relabel(studio.name, palette)
}

pub fn relabel(name: Name, palette: Palette) {
  if name == studio.name and palette == studio.palette { return }
  studio.relabel(name, palette)
  keeping.touch()
  keeping.save()
}
