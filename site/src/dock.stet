// The tools and paints, below the floor.
import icons { Icon }
import ./keeping
import ./kit { Tool }
import ./rules/line { Weight, paint_count }
import ./studio

pub view Dock() {
  <footer class="dock">
    <div class="tray" role="group" aria-label="Tool">
      <ToolButton tool={:brush}><Icon name={icons.brush}/></ToolButton>
      <ToolButton tool={:pin}><Icon name={icons.pin}/></ToolButton>
      <ToolButton tool={:eraser}><Icon name={icons.eraser}/></ToolButton>
    </div>
    <Weights/>
    <Paints/>
    <p class="hint" class.news={studio.news is not none} role="status">
      if studio.is_playing {
        "Watch the lines make room, or drag anywhere to take the brush."
      } else if keeping.standing == :deleted and studio.news is none {
        "This picture is no longer on the shelf. Your next change keeps it again."
      } else {
        {studio.news?.text else kit.tool.hint}
      }
    </p>
  </footer>
}

view ToolButton(tool: Tool, children: view()) {
  <button
    class="ghost tool"
    aria-label={tool.label}
    aria-pressed={kit.tool == tool}
    on.click={kit.pick_tool(tool)}
  >
    children()
    <span class="wide-only">{tool.label}</span>
  </button>
}

view Weights() {
  <div class="tray" role="group" aria-label="Width">
    for weight in Weight.all {
      <Choice
        label={weight.label}
        is_picked={kit.weight == weight}
        on.pick={kit.pick_weight(weight)}
      >
        <path
          d="M50 150Q80 60 110 110T170 70"
          stroke="currentColor"
          stroke-width={weight.width * 2 / 3}
        />
      </Choice>
    }
  </div>
}

view Paints() {
  <div
    class="tray"
    role="group"
    aria-label="Paint"
    style.background-color={studio.palette.ground}
    style.color={studio.palette.ink}
  >
    <Choice label="Each paint in turn" is_picked={kit.paint is none} on.pick={kit.pick_paint(none)}>
      for paint in 0..paint_count {
        <circle
          cx="110"
          cy="48"
          r="34"
          fill={studio.palette.color(paint)}
          transform="rotate({paint * 72} 110 110)"
        />
      }
    </Choice>
    for paint in 0..paint_count {
      <Choice
        label="Paint {paint + 1}"
        is_picked={kit.paint == paint}
        on.pick={kit.pick_paint(paint)}
      >
        <circle cx="110" cy="110" r="95" fill={studio.palette.color(paint)}/>
      </Choice>
    }
  </div>
}

view Choice(label: Str, is_picked: Bool, children: view(), on.pick) {
  <button
    class="plain choice"
    aria-label={label}
    data-tip={label}
    aria-pressed={is_picked}
    on.click={on.pick()}
  >
    <svg viewBox="0 0 220 220" aria-hidden="true">children()</svg>
  </button>
}
