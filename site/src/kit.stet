// What the doodler has picked up.
import ./rules/line { Paint, Style, Weight, paint_count }

pub table Tool | label: Str | hint: Str {
  brush        | "Brush"    | "Drag straight at a line, and it gets out of your way. Come back to your start to close a loop."
  pin          | "Pin"      | "Click to pin a spot, or drag out a larger patch. Click a pin's head to pull it out."
  eraser       | "Eraser"   | "Click a line to peel it off the floor."
}

pub var tool = Tool.brush
pub var weight = Weight.bold

// With none, each stroke takes the paint after the last one's.
pub var paint: Paint? = none

pub fn pick_tool(picked: Tool) { @tool = picked }

pub fn pick_paint(picked: Paint?) {
  @paint = picked
  @tool = :brush
}

pub fn pick_weight(picked: Weight) {
  @weight = picked
  @tool = :brush
}

pub fn style_after(last: Style?) -> Style {
  next = if last is some(style) { (style.paint + 1) % paint_count } else { 0 }
  Style { paint: @paint else next, weight: @weight }
}
