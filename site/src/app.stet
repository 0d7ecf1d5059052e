import site
import widgets/dialog
import widgets/tooltips
import ./commands { Help, run_shortcut }
import ./dock { Dock }
import ./floor_view { FloorView }
import ./masthead { Masthead }
import ./shelf_view { ShelfView }

const config = site.Config { base: "./", wasm: ["site/src/paint/engine"] }

view Page() {
  <div class="studio" on.keydown={run_shortcut(event)}>
    <Masthead/>
    <main class="stage"><FloorView/></main>
    <Dock/>
    <ShelfView/>
    <Help/>
    <dialog.ConfirmDialog/>
    <tooltips.Tooltips/>
  </div>
}
