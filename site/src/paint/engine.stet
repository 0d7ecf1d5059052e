// The page's one way into the physics, which it runs as Wasm.
import ../rules/floor { UncheckedFloor }
import ./stroke { Stroke, is_painted }

// About as much as the physics can do in a frame.
const work_per_frame = 150_000

pub data Progress { floor: UncheckedFloor, stroke: Stroke }

export fn paint_frame(sent: UncheckedFloor, take stroke: Stroke) -> Progress {
  // An export can't ask its caller for a proof, so the stroke's fit is a condition here.
  claim sent.is_legal()
    and result.floor.is_legal()
    and if stroke.fits(sent.assumed()) {
      is_painted(stroke, sent.assumed(), result.stroke, result.floor.assumed())
    }

  var floor = sent.checked() else panic("the page sends only a legal floor")
  stroke.advance(edit floor, work_per_frame)
  Progress { floor: floor.unchecked(), stroke }
}
