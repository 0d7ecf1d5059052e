// The title, and the commands that act on the whole picture.
import browser
import icons { Icon }
import widgets/menus
import ./art/line_art { color_svg_of, svg_of }
import ./art/palette { Palette }
import ./art/snapshot { png_of }
import ./browsing
import ./commands { show_help }
import ./editing
import ./paint/pattern { Pattern }
import ./rules/line { paint_count }
import ./studio

pub view Masthead() {
  <header class="masthead">
    <hgroup>
      <h1>"Lines That Make Room"</h1>
      <p dir="auto">{studio.name}</p>
    </hgroup>
    <button
      class="ghost icon"
      aria-label="Undo"
      data-tip="Undo"
      disabled={not studio.can_undo}
      on.click={editing.undo()}
    >
      <Icon name={icons.undo_2}/>
    </button>
    <button
      class="ghost icon"
      aria-label="Redo"
      data-tip="Redo"
      disabled={not studio.can_redo}
      on.click={editing.redo()}
    >
      <Icon name={icons.redo_2}/>
    </button>
    <button class="ghost icon" aria-label="Help" data-tip="Help" on.click={show_help()}>
      <Icon name={icons.info}/>
    </button>
    <button class="ghost" aria-label="Pictures" on.click={browsing.show()}>
      <Icon name={icons.images}/>
      <span class="wide-only">"Pictures"</span>
    </button>
    <NewMenu/>
    <PaletteMenu/>
    <SaveMenu/>
  </header>
}

view NewMenu() {
  <menus.Menu class="ghost" aria-label="New">
    view label() {
      <Icon name={icons.plus}/>
      <span class="wide-only">"New"</span>
    }
    for pattern in Pattern.all {
      <menus.MenuItem on.click={browsing.start_over(pattern)}>{pattern.label}</menus.MenuItem>
    }
  </menus.Menu>
}

view PaletteMenu() {
  <menus.Menu class="ghost" aria-label="Palette">
    view label() {
      <Icon name={icons.palette}/>
      <span class="wide-only">"Palette"</span>
    }
    for palette in Palette.all {
      <menus.RadioItem checked={studio.palette == palette} on.click={editing.pick_palette(palette)}>
        <svg
          class="sample"
          viewBox="0 0 60 24"
          aria-hidden="true"
          style.background-color={palette.ground}
        >
          for paint in 0..paint_count {
            <path d="M{10 + paint * 9} 5q6 7 0 14" stroke={palette.color(paint)}/>
          }
        </svg>
        {palette.label}
      </menus.RadioItem>
    }
  </menus.Menu>
}

view SaveMenu() {
  <menus.Menu class="primary" aria-label="Save" disabled={studio.floor.lines.is_empty()}>
    view label() {
      <Icon name={icons.download}/>
      <span class="wide-only">"Save"</span>
    }
    <menus.MenuItem on.click={save_svg(color_svg_of(studio.picture()))}>
      "SVG, in color"
    </menus.MenuItem>
    <menus.MenuItem on.click={save_svg(svg_of(studio.floor, :pen))}>
      "SVG, thin black lines"
    </menus.MenuItem>
    <menus.MenuItem on.click={save_png()}>"PNG picture"</menus.MenuItem>
  </menus.Menu>
}

fn save_svg(text: Str) {
  Files.download(Files.from_bytes("{studio.name}.svg", "image/svg+xml", text))
}

action save_png() {
  queue if running

  Files.download(await png_of(studio.floor, studio.palette, "{studio.name}.png"))
}
