// The page's one way into the physics, which it runs as Wasm.
import ../rules/floor { Picture }
import ./stroke { Stroke, is_painted }

// About as much as the physics can do in a frame.
const work_per_frame = 150_000

pub data Progress { picture: Picture, stroke: Stroke }

export fn paint_frame(picture: Picture, take stroke: Stroke) -> Progress {
  // An export can't ask its caller for a proof, so the stroke's fit is a condition here.
  claim picture.is_legal()
    and result.picture.is_legal()
    and if stroke.fits(picture.floor()) {
      is_painted(stroke, picture.floor(), result.stroke, result.picture.floor())
    }

  var floor = picture.checked() else panic("the page sends only a floor's picture")
  stroke.advance(edit floor, work_per_frame)
  Progress { picture: floor.picture(), stroke }
}
