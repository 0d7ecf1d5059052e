// What the doodler does at the shelf, and the questions that come first.
import widgets/dialog
import ./keeping
import ./shelf/shelf

pub const damaged_name = "Damaged picture"

pub var is_showing = false

// Why the last command changed nothing.
pub var notice = ""

pub fn show() {
  keeping.catch_up()
  @notice = ""
  @is_showing = true
}

pub fn close() { @is_showing = false }

pub fn open(id: Str) {
  if id != keeping.open_id {
    keeping.save()
    keeping.catch_up()
    if not keeping.open(id) {
      @notice = "That picture has been deleted or damaged."
      return
    }
  }

  close()
}

pub action delete(id: Text) {
  skip if running

  title = if keeping.artwork_of(id) is some(artwork) {
    "Delete “{artwork.name}”?"
  } else {
    "Delete this damaged picture?"
  }

  if await dialog.confirm(
    title,
    detail: "This can't be undone.",
    accept: "Delete",
    decline: "Keep it",
    is_destructive: true,
  ) {
    @notice = if keeping.delete(id) { "" } else { "The browser wouldn't delete that picture." }
  }
}
