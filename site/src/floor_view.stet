// Draws the floor, and listens to the pointer on it.
import ./art/outline { path_of }
import ./double_click
import ./hand
import ./keyboard
import ./paint/closing { can_close, closing_ring }
import ./paint/vector { Vector }
import ./rules/line { Line }
import ./rules/pin { Pin, ring_radius }
import ./studio

pub view FloorView() {
  live shape = studio.floor.shape

  <svg
    class="floor floor-{@shape.name}"
    viewBox="0 0 {@shape.width} {@shape.height}"
    role="application"
    aria-label="Floor"
    aria-description="Steer with the arrow keys, and hold Space to paint."
    tabindex="0"
    style.background-color={studio.palette.ground}
    style.color={studio.palette.ink}
    on.pointerdown={
      if event.button == 0 and not double_click.is_second(event) {
        hand.press(event.id, place_of(event))
      }
    }
    on.pointermove={
      keyboard.stand_down()
      hand.move(event.id, place_of(event))
    }
    on.pointerup={
      // Two quick presses on the floor itself both count.
      event.stop_propagation()
      hand.release(event.id)
    }
    on.pointercancel={hand.cancel(event.id)}
    on.pointerleave={hand.leave()}
    on.keydown={keyboard.key_down(event)}
    on.keyup={keyboard.key_up(event)}
    on.blur={keyboard.stand_down()}
  >
    for index, line in studio.floor.lines key index {
      <LineMark line={line} is_doomed={hand.line_to_erase == index}/>
    }
    for index, pin in studio.floor.pins key index { <PinMark pin={pin}/> }
    if hand.gesture is :pinning(pin) { <PinMark pin={pin}/> }
    <BrushMarks/>
    if keyboard.is_in_use {
      <circle class="cursor" cx={keyboard.place.x} cy={keyboard.place.y} r="110"/>
    }
  </svg>
}

view LineMark(line: Line, is_doomed: Bool) {
  <path
    class="stripe"
    class.doomed={is_doomed}
    d={path_of(line)}
    stroke={studio.palette.color(line.style.paint)}
    stroke-width={line.style.weight.width}
  />
}

fn place_of(event: PointerEvent) -> Vector {
  Vector(event.x, event.y).times(F64(studio.floor.shape.width) / max(event.width, 1.0))
}

view PinMark(pin: Pin) {
  <g class="pin" transform="translate({pin.at.x} {pin.at.y})">
    <circle class="pin-ring" r={ring_radius(pin)}/>
    <circle cx="22" cy="34" r="104" fill="#0005"/>
    <circle r="100" fill="currentColor" stroke={studio.palette.ground} stroke-width="22"/>
    <circle cx="-30" cy="-32" r="24" fill={studio.palette.ground}/>
  </g>
}

// The brush, the ring that closes its loop, and a thread back to the hand when it's stuck.
view BrushMarks() {
  stroke = studio.strokes.first() else return
  line = studio.floor.lines.last() else return

  if stroke.stage == :landing { return }

  (start, tip) = (line.beads[0], line.beads[line.beads.size - 1])

  if can_close(line) and not stroke.is_released {
    <circle class="guide" cx={start.x} cy={start.y} r={closing_ring}/>
  }
  if stroke.stage == :blocked and hand.place is some(place) {
    <line class="guide" x1={tip.x} y1={tip.y} x2={place.x} y2={place.y}/>
  }
  <circle
    class="brush"
    class.stuck={stroke.stage == :blocked}
    cx={tip.x}
    cy={tip.y}
    r="85"
    fill={studio.palette.color(line.style.paint)}
  />
}
