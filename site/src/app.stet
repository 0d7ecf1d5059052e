import ./floor_view { FloorView }

view Page() {
  <div class="studio">
    <header class="masthead">
      <h1>"Lines That Make Room"</h1>
    </header>
    <main class="stage"><FloorView/></main>
  </div>
}
