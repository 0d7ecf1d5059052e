// A click on the shelf, a menu or a dialog can take it away, and leave the floor under the pointer.
// The second press of a double click was never meant for the floor.
import ./paint/vector { Vector }

const pause_ms = 500.0

// How many pixels the second press may be from the first.
const mouse_slip = 10.0
const finger_slip = 40.0

// The place is in the window, since opening a picture can change the floor's shape.
data Click { at: Vector, time: F64 }

var last_click: Click? = none

// Hears the end of each press that isn't on the floor.
pub fn note_first(event: PointerEvent) {
  @last_click = Click { at: Vector(event.client_x, event.client_y), time: event.time_stamp }
}

pub fn is_second(event: PointerEvent) -> Bool {
  first = @last_click else return false
  slip = if event.touch or event.pen { finger_slip } else { mouse_slip }
  event.time_stamp - first.time < pause_ms
    and first.at.distance(Vector(event.client_x, event.client_y)) <= slip
}
