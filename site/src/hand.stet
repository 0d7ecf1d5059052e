// Turns presses and moves into what the tool in hand does.
import ./paint/vector { Vector }
import ./studio

// The pointer that's down. Any others are ignored until it lifts.
var holder: Int? = none

pub fn press(pointer: Int, at: Vector) {
  // If this pointer is down already, its release was lost.
  release(pointer)
  if @holder is not none { return }
  @holder = pointer
  studio.begin_stroke(at)
}

pub fn move(pointer: Int, to: Vector) {
  if @holder == pointer { studio.lead_stroke(to) }
}

pub fn release(pointer: Int) {
  if @holder != pointer { return }
  @holder = none
  studio.release_stroke()
}
