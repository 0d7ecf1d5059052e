import site
import widgets/tooltips
import ./dock { Dock }
import ./floor_view { FloorView }
import ./masthead { Masthead }

const config = site.Config { base: "./", wasm: ["site/src/paint/engine"] }

view Page() {
  <div class="studio">
    <Masthead/>
    <main class="stage"><FloorView/></main>
    <Dock/>
    <tooltips.Tooltips/>
  </div>
}
