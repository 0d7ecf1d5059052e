// What the doodler does at the shelf, and the questions that come first.
import widgets/dialog
import ./art/artwork { Name }
import ./keeping { Snag }

pub const damaged_name = "Damaged picture"

pub var is_showing = false

// Why the last command changed nothing.
pub var notice = ""

pub fn show() {
  keeping.catch_up()
  @notice = ""
  @is_showing = true
}

pub fn close() { @is_showing = false }

pub fn open(id: Str) {
  if id != keeping.open_id {
    keeping.save()
    keeping.catch_up()
    if not keeping.open(id) {
      @notice = Snag.gone.text
      return
    }
  }

  close()
}

pub fn rename(id: Str, name: Name) { attempt(() => keeping.rename(id, name)) }
pub fn duplicate(id: Str) { attempt(() => keeping.duplicate(id)) }

fn attempt(command: fn() fails Snag) {
  @notice = ""
  command() catch snag { @notice = snag.text }
}

pub action delete(id: Text) {
  skip if running

  title = if keeping.artwork_of(id) is some(artwork) {
    "Delete “{artwork.name}”?"
  } else {
    "Delete this damaged picture?"
  }

  if await dialog.confirm(
    title,
    detail: "This can't be undone.",
    accept: "Delete",
    decline: "Keep it",
    is_destructive: true,
  ) {
    attempt(() => keeping.delete(id))
  }
}
