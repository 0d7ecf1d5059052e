// The palettes. A line remembers only a paint's place, so a new palette recolors the whole floor.
import json { Json }
import ../rules/line { Paint }

pub table Palette | label: Str | ground: Literal | ink: Literal {
  playroom        | "Playroom" | "#fbf3e2"       | "#2b2a33"
  midnight        | "Midnight" | "#15172e"       | "#f4f1ff"
  lagoon          | "Lagoon"   | "#0b3a42"       | "#f2fbf4"
  clay            | "Clay"     | "#f3dfcb"       | "#3b2219"
  graphite        | "Graphite" | "#ffffff"       | "#16161a"
}

Palette is Json

table paints(palette: Palette) -> [Literal; 5] {
  :playroom => ["#e4502e", "#f5a623", "#2a9d8f", "#25316b", "#ee94a8"]
  :midnight => ["#ff5d8f", "#ffc857", "#4ce0b3", "#5aa9ff", "#b388ff"]
  :lagoon   => ["#ff8a65", "#f6e7b4", "#8fdcc2", "#35b0ab", "#2a7f9e"]
  :clay     => ["#b5482a", "#dd8b4b", "#7d8452", "#4a2c24", "#c99a86"]
  :graphite => ["#16161a", "#4a4a52", "#85858f", "#2e2e35", "#d1302a"]
}

pub fn Palette.color(self, paint: Paint) -> Literal { paints(self)[paint] }
