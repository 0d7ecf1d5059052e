// Draws the floor, and listens to the pointer on it.
import ./art/outline { path_of }
import ./hand
import ./paint/vector { Vector }
import ./rules/line { Line }
import ./studio

pub view FloorView() {
  live shape = studio.floor.shape

  <svg
    class="floor floor-{@shape.name}"
    viewBox="0 0 {@shape.width} {@shape.height}"
    role="application"
    aria-label="Floor"
    style.background-color={studio.theme.ground}
    style.color={studio.theme.ink}
    on.pointerdown={if event.button == 0 { hand.press(event.id, place_of(event)) }}
    on.pointermove={hand.move(event.id, place_of(event))}
    on.pointerup={hand.release(event.id)}
    on.pointercancel={hand.release(event.id)}
  >
    for index, line in studio.floor.lines key index { <Stripe line={line}/> }
  </svg>
}

view Stripe(line: Line) {
  <path
    class="stripe"
    d={path_of(line)}
    stroke={studio.theme.color(line.style.paint)}
    stroke-width={line.style.weight.width}
  />
}

fn place_of(event: PointerEvent) -> Vector {
  Vector(event.x, event.y).times(F64(studio.floor.shape.width) / max(event.width, 1.0))
}
