// What the doodler does at the shelf, and the questions that come first.
import browser
import widgets/dialog
import ./art/picture { Name, Picture, name_of_file }
import ./art/svg_reader { Refusal, read_svg }
import ./keeping
import ./paint/pattern { Pattern }
import ./pictures { Snag }
import ./shelf/shelf
import ./studio

pub const damaged_name = "Damaged picture"

pub var is_showing = false

// Why the last command changed nothing.
pub var notice = ""

pub fn show() {
  keeping.catch_up()
  @notice = ""
  @is_showing = true
}

pub fn close() { @is_showing = false }

pub action open(id: Text) {
  skip if running

  if id == keeping.open_id { return close() }
  if not await may_leave() { return }
  keeping.catch_up()
  if pictures.open(id) { close() } else { @notice = Snag.gone.text }
}

pub action start_over(pattern: Pattern) {
  skip if running

  if await may_leave() { pictures.open_new(pattern, studio.palette) }
}

pub action open_file(file: File) {
  queue if running

  @notice = ""
  picture = await read_file(file) catch refusal {
    @notice = "“{Files.name(file)}” wasn't opened. {refusal.text}"
    return
  }

  if not await may_leave() { return }
  pictures.add(picture)
  close()
}

fn read_file(file: File) -> Picture fails Refusal {
  // A look at its start saves reading the whole of a film.
  start = await Files.read_bytes(Files.slice(file, 0, 4096)) else fail Refusal.unreadable
  if start.size < Files.size(file) and not start.contains("<svg") { fail Refusal.not_svg }
  text = await Files.read_text(file) else fail Refusal.not_svg
  read_svg(text, name_of_file(Files.name(file)) else shelf.new_name())
}

// Keeps the open picture as far as the brush has got, or else asks whether it may be lost.
fn may_leave() -> Bool {
  keeping.save()
  keeping.standing != :unkept
    or await dialog.confirm(
      "Leave “{studio.name}”?",
      detail: "The browser couldn't keep its latest changes, so they'll be lost. To keep them, stay and save an SVG in color, or delete another picture.",
      accept: "Leave anyway",
      decline: "Stay",
      is_destructive: true,
    )
}

pub fn rename(id: Str, name: Name) { attempt(() => pictures.rename(id, name)) }
pub fn duplicate(id: Str) { attempt(() => pictures.duplicate(id)) }

fn attempt(command: fn() fails Snag) {
  @notice = ""
  command() catch snag { @notice = snag.text }
}

pub action delete(id: Text) {
  skip if running

  title = if pictures.get(id) is some(picture) {
    "Delete “{picture.name}”?"
  } else {
    "Delete this damaged picture?"
  }

  if await dialog.confirm(
    title,
    detail: "This can't be undone.",
    accept: "Delete",
    decline: "Keep it",
    is_destructive: true,
  ) {
    attempt(() => pictures.delete(id))
  }
}
