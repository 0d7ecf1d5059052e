// The title, and the commands that act on the whole picture.
import icons { Icon }
import ./studio

pub view Masthead() {
  <header class="masthead">
    <h1>"Lines That Make Room"</h1>
    <button
      class="ghost icon"
      aria-label="Undo"
      data-tip="Undo"
      disabled={not studio.can_undo}
      on.click={studio.go_back()}
    >
      <Icon name={icons.undo_2}/>
    </button>
    <button
      class="ghost icon"
      aria-label="Redo"
      data-tip="Redo"
      disabled={not studio.can_redo}
      on.click={studio.go_forward()}
    >
      <Icon name={icons.redo_2}/>
    </button>
  </header>
}
