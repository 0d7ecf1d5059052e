// The page's one way into the physics, which it runs as Wasm.
import ../rules/floor { Picture }
import ./stroke { Stroke }

// About as much as the physics can do in a frame.
const work_per_frame = 150_000

pub data Progress { picture: Picture, stroke: Stroke }

export fn paint_frame(picture: Picture, take stroke: Stroke) -> Progress {
  var floor = picture.checked() else panic("the page sends only a floor's picture")
  stroke.advance(edit floor, work_per_frame)
  Progress { picture: floor.picture(), stroke }
}
