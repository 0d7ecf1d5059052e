// The picture as an SVG file. Pins are scaffolding, so they're left out.
import markup
import ../rules/floor { Floor }
import ./outline { path_of }
import ./theme { Theme }

// A pen plotter wants one thin black path for each line, and no background.
pub type Finish = painted(Theme) | pen

pub fn svg_of(floor: Floor, finish: Finish) -> Text {
  (width, height) = (floor.shape.width, floor.shape.height)
  var parts = List<Html>()
  if finish is :painted(theme) {
    parts.push("<rect width='{width}' height='{height}' fill='{theme.ground}'/>\n")
  }

  for line in floor.lines {
    (color, thickness): (Literal, Int) = match finish {
      :painted(theme) => (theme.color(line.style.paint), line.style.weight.width)
      :pen => ("#000000", 20)
    }

    parts.push("<path d='{path_of(line)}' stroke='{color}' stroke-width='{thickness}'/>\n")
  }

  file: Html = """
    <svg xmlns='http://www.w3.org/2000/svg' width='{width / 10}' height='{height / 10}'
      viewBox='0 0 {width} {height}' fill='none' stroke-linecap='round' stroke-linejoin='round'>
    {parts}</svg>
    """

  file.text()
}
