// The picture as an SVG file. Pins are scaffolding, so they don't show.
import codec
import json { Json }
import markup
import ../rules/floor { Floor }
import ../rules/pin { Pin }
import ./outline { links_path_of, path_of }
import ./palette { Palette }
import ./picture { Name, Picture }

// What a file needs, besides its lines, to be opened again. It's written as base64, so that no name
// can be taken for markup, or have a character that XML forbids.
pub data Notes { name: Name, pins: List<Pin> }
Notes is Json { is_saved = true }

// A pen plotter wants one thin black path for each line, and no background. A file in color that
// was saved before there was a shelf has no notes.
pub type Finish = painted(Palette, Notes?) | pen

// The page saves only curves, but it has to know the files that it once saved with straight links.
pub type Outline = curves | links

pub fn color_svg_of(picture: Picture, outline: Outline = :curves) -> Text {
  notes = Notes { name: picture.name, pins: picture.floor.pins }
  svg_of(picture.floor, :painted(picture.palette, notes), outline: outline)
}

pub fn svg_of(floor: Floor, finish: Finish, outline: Outline = :curves) -> Text {
  (width, height) = (floor.shape.width, floor.shape.height)
  var parts = List<Html>()
  if finish is :painted(palette, notes) {
    if notes is some(written) {
      parts.push("<defs><desc>{codec.base64(json.encode(written))}</desc></defs>\n")
    }

    parts.push("<rect width='{width}' height='{height}' fill='{palette.ground}'/>\n")
  }

  for line in floor.lines {
    (color, thickness): (Literal, Int) = match finish {
      :painted(palette, _) => (palette.color(line.style.paint), line.style.weight.width)
      :pen => ("#000000", 20)
    }

    // A painted length goes with its line, so it's still right if another line is deleted.
    painted: Int? = if finish is :painted(_, some(_)) {
      line.pushed_from.map(length => Int(length))
    } else {
      none
    }

    path = if outline == :curves { path_of(line) } else { links_path_of(line) }
    parts.push(
      "<path d='{path}' stroke='{color}' stroke-width='{thickness}' data-painted='{painted}'/>\n"
    )
  }

  file: Html = """
    <svg xmlns='http://www.w3.org/2000/svg' width='{width / 10}' height='{height / 10}'
      viewBox='0 0 {width} {height}' fill='none' stroke-linecap='round' stroke-linejoin='round'>
    {parts}</svg>
    """

  file.text()
}
