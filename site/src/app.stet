import site
import widgets/dialog
import widgets/tooltips
import ./commands { Help, run_shortcut }
import ./dock { Dock }
import ./floor_view { FloorView }
import ./keeping
import ./masthead { Masthead }
import ./shelf_view { ShelfView }

const config = site.Config { base: "./", wasm: ["site/src/paint/engine"] }

view Page() {
  <div class="studio" on.keydown={run_shortcut(event)}>
    <Masthead/>
    <main class="stage">
      <FloorView/>
      if keeping.standing == :unkept {
        <p class="unkept" role="alert">
          <strong>"This change isn't kept. "</strong>
          "The browser can't store any more. Save the picture, or delete another to make room."
        </p>
      }
    </main>
    <Dock/>
    <ShelfView/>
    <Help/>
    <dialog.ConfirmDialog/>
    <tooltips.Tooltips/>
  </div>
}
