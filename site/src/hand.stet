// Turns presses and moves into what the tool in hand does.
import ./editing
import ./kit
import ./paint/picking
import ./paint/vector { Vector }
import ./rules/pin { Pin }
import ./studio

// A gesture ends as it began, even if another tool is picked halfway through.
pub type Gesture = idle | painting | pinning(Pin)

pub var gesture = Gesture.idle

// Where the hand is, if it's over the floor.
pub var place: Vector? = none

// The pointer that began the gesture. Any others are ignored until it lifts.
var holder = 0

pub live line_to_erase = if kit.tool == :eraser and @place is some(at) {
  picking.line_at(studio.floor, at.rounded())
} else {
  none
}

pub fn press(pointer: Int, at: Vector) {
  // If this pointer is down already, its release was lost.
  cancel(pointer)
  if @gesture is not :idle { return }
  @holder = pointer
  @place = at
  match kit.tool {
    :brush => {
      studio.begin_stroke(at)
      @gesture = :painting
    }
    :pin if picking.pin_at(studio.floor, at.rounded()) is some(index) => editing.remove_pin(index)
    :pin => @gesture = :pinning(Pin { at: at.rounded() })
    :eraser => if picking.line_at(studio.floor, at.rounded()) is some(index) {
      editing.remove_line(index)
    }
  }
}

pub fn move(pointer: Int, to: Vector) {
  if @gesture is not :idle and @holder != pointer { return }
  @place = to
  match @gesture {
    :idle => return
    :painting => studio.lead_stroke(to)
    :pinning(pin) => @gesture = :pinning(picking.pin_through(pin.at, to))
  }
}

pub fn release(pointer: Int) {
  if @holder == pointer and @gesture is :pinning(pin) { editing.add_pin(pin) }
  cancel(pointer)
}

// Paint that's down stays down, but a pin that's still being sized is dropped.
pub fn cancel(pointer: Int) {
  if @holder != pointer { return }
  if @gesture is :painting { studio.release_stroke() }
  @gesture = :idle
}

pub fn let_go() { cancel(@holder) }

pub fn leave() {
  if @gesture is :idle { @place = none }
}

// A button that's let go in another window is never reported.
task let_go_on_blur {
  loop {
    await Window.wait_for(["blur"])
    let_go()
  }
}
