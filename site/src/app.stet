import site
import widgets/tooltips
import ./dock { Dock }
import ./floor_view { FloorView }

const config = site.Config { base: "./", wasm: ["site/src/paint/engine"] }

view Page() {
  <div class="studio">
    <header class="masthead">
      <h1>"Lines That Make Room"</h1>
    </header>
    <main class="stage"><FloorView/></main>
    <Dock/>
    <tooltips.Tooltips/>
  </div>
}
