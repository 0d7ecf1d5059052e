// The picture as a PNG file, for places that don't take SVG.
import browser
import math { tau }
import ../rules/floor { Floor }
import ../rules/line { Line }
import ./outline { path_of }
import ./palette { Palette }

const units_per_pixel = 5

pub fn png_of(floor: Floor, palette: Palette, name: Str) -> File {
  (width, height) = (floor.shape.width, floor.shape.height)
  canvas = OffscreenCanvas(width / units_per_pixel, height / units_per_pixel)
  pen = canvas.get_context("2d") else panic("a new canvas has a 2D context")
  pen.scale(1.0 / F64(units_per_pixel), 1.0 / F64(units_per_pixel))
  pen.fill_style = palette.ground
  pen.fill_rect(0, 0, width, height)
  pen.line_cap = :round
  pen.line_join = :round
  for line in floor.lines { draw(pen, line, palette) }
  File([await canvas.convert_to_blob()], name)
}

// Unlike SVG, a canvas draws nothing for a path that has no length, so a dot is filled in.
fn draw(pen: OffscreenCanvasRenderingContext2D, line: Line, palette: Palette) {
  (start, width) = (line.beads[0], F64(line.style.weight.width))
  if line.beads.all(bead => bead == start) {
    pen.fill_style = palette.color(line.style.paint)
    pen.begin_path()
    pen.arc(F64(start.x), F64(start.y), width / 2.0, 0, tau)
    pen.fill()
  } else {
    pen.stroke_style = palette.color(line.style.paint)
    pen.line_width = width
    pen.stroke(Path2D(path_of(line)))
  }
}
