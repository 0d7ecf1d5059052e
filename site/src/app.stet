import site
import widgets/dialog
import widgets/tooltips
import ./browsing
import ./commands { Help, run_shortcut }
import ./dock { Dock }
import ./double_click
import ./floor_view { FloorView }
import ./keeping
import ./masthead { Masthead }
import ./pictures
import ./shelf/shelf
import ./shelf_view { ShelfView }

const config = site.Config { base: "./", wasm: ["site/src/paint/engine"] }

// Only Delete removes a picture, apart from the old floor once that has been moved.
claim never uses pictures.delete except [browsing.delete]
claim never uses shelf.remove except [pictures.delete, shelf.move_old_floor]
claim never uses Storage.set except [shelf.keep, shelf.remove, keeping.mark_place]

view Page() {
  <div
    class="studio"
    on.keydown={run_shortcut(event)}
    on.pointerup={double_click.note_first(event)}
  >
    <Masthead/>
    <main class="stage">
      <FloorView/>
      if keeping.standing == :unkept {
        <p class="unkept" role="alert">
          <strong>"This change isn't kept. "</strong>
          "The browser can't store any more. Save the picture, or delete another to make room."
        </p>
      }
    </main>
    <Dock/>
    <ShelfView/>
    <Help/>
    <dialog.ConfirmDialog/>
    <tooltips.Tooltips/>
  </div>
}
