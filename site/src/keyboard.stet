// A hand for the keyboard. The arrows move it, and Space presses it down.
import ./hand
import ./paint/forces { on_floor }
import ./paint/vector { Vector }
import ./studio

// No real pointer has this id.
const pointer = -2
const units_per_ms = 2.2

table heading_of(key: Str) -> Vector? {
  "ArrowLeft"  => Vector(-1.0, 0.0)
  "ArrowRight" => Vector(1.0, 0.0)
  "ArrowUp"    => Vector(0.0, -1.0)
  "ArrowDown"  => Vector(0.0, 1.0)
  else         => none
}

var headings: List<Vector> = []

live middle = Vector(F64(studio.floor.shape.width), F64(studio.floor.shape.height)).times(0.5)

// The floor may have changed its shape since the hand last moved.
pub live place = on_floor(hand.place else @middle, studio.floor.shape)

// Whether the keys, and not a pointer, were the last to move the hand.
pub var is_in_use = false

pub fn key_down(event: KeyEvent) {
  heading = heading_of(event.key)
  if (heading is none and event.key != " ") or event.ctrl or event.alt or event.meta { return }
  event.prevent_default()
  if event.repeat { return }
  @is_in_use = true
  if heading is some(held) { @headings.push(held) } else { hand.press(pointer, @place) }
}

pub fn key_up(event: KeyEvent) {
  @headings.retain(held => held != heading_of(event.key))
  if event.key == " " { hand.release(pointer) }
}

pub fn stand_down() {
  if not @is_in_use { return }
  @is_in_use = false
  @headings = []
  hand.cancel(pointer)
}

task steer {
  run while not @headings.is_empty()

  var last_frame = await Window.next_frame()
  loop {
    now = await Window.next_frame()
    var to = @place
    for heading in @headings {
      to = to.plus(heading.times(min(now - last_frame, 50.0) * units_per_ms))
    }

    hand.move(pointer, on_floor(to, studio.floor.shape))
    last_frame = now
  }
}
