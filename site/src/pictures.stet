// The doodler's pictures: which one a tab opens, and renaming, duplicating and deleting them.
import ./art/palette { Palette }
import ./art/picture { Name, Picture, copy_name }
import ./editing
import ./hand
import ./keeping { Bookmark, Standing }
import ./paint/pattern { Pattern }
import ./shelf/packing { unpack }
import ./shelf/shelf
import ./studio

// The shelf as this tab shows it. The open picture is there even if it has yet to be kept. With
// a stroke under way it's first already, so that no card moves when that stroke is saved.
pub live listed = if keeping.standing is :untouched | :unkept or not studio.strokes.is_empty() {
  [keeping.open_id] + shelf.newest_first.filter(id => id != keeping.open_id)
} else {
  shelf.newest_first
}

// Returns none if the picture is damaged, or has gone.
pub fn get(id: Str) -> Picture? {
  if id == keeping.open_id { some(studio.picture()) } else { shelf.get(id)?.picture }
}

task start {
  shelf.read_all()
  old_floor = shelf.move_old_floor()
  if keeping.read_bookmark() is some(mark) and (old_floor is none or mark.standing != :untouched) {
    if resume(mark) { return }
  }

  if not open_newest() {
    open_new(if shelf.is_empty() { :currents } else { :bare }, shelf.old_palette.value)
  }
}

fn resume(mark: Bookmark) -> Bool {
  own = unpack(mark.packed else return open(mark.id)) else return open(mark.id)

  // The shelf's copy wins, unless this tab has a later change that couldn't be kept.
  on_shelf = copy shelf.get(mark.id)
  if on_shelf is some(theirs) and (mark.standing != :unkept or theirs.changed >= own.changed) {
    return open(mark.id)
  }

  studio.show(own.picture)
  last_shelved = if mark.standing == :deleted { own.picture } else { on_shelf?.picture }
  switch_to(mark.id, mark.standing, last_shelved: last_shelved)
  true
}

// Returns false if the picture is damaged, or has gone.
pub fn open(id: Str) -> Bool {
  kept = shelf.get(id) else return false
  studio.show(kept.picture)
  switch_to(id, :kept, last_shelved: kept.picture)
  true
}

fn open_newest() -> Bool { open(copy shelf.newest_first.first() else return false) }

pub fn open_new(pattern: Pattern, palette: Palette) {
  studio.play(pattern, shelf.new_name(), palette)
  switch_to(shelf.new_id(), :untouched)
}

// Opens a picture from outside as a new one.
pub fn add(picture: Picture) {
  studio.show(picture)
  switch_to(shelf.new_id(), :kept)
}

// Follows the studio to the picture that it now shows.
fn switch_to(id: Str, standing: Standing, last_shelved: Picture? = none) {
  hand.let_go()
  keeping.track(id, standing, last_shelved)
}

// Why a command changed nothing.
pub table Snag | text: Str {
  gone         | "That picture has been deleted or damaged."
  no_room      | "The browser has no room to keep that. Delete a picture, and try again."
  not_deleted  | "The browser wouldn't delete that picture."
}

pub fn rename(id: Str, name: Name) {
  keeping.catch_up()
  if id == keeping.open_id { return editing.relabel(name, studio.palette) }
  picture = get(id) else fail Snag.gone
  if name != picture.name and not shelf.keep(id, Picture { ..picture, name }) { fail Snag.no_room }
}

pub fn duplicate(id: Str) {
  keeping.catch_up()
  picture = get(id) else fail Snag.gone
  if not shelf.keep(shelf.new_id(), Picture { ..picture, name: copy_name(picture.name) }) {
    fail Snag.no_room
  }
}

pub fn delete(id: Str) {
  keeping.catch_up()
  if shelf.has(id) and not shelf.remove(id) { fail Snag.not_deleted }
  if id != keeping.open_id {
    // There may be room for it now.
    if keeping.standing == :unkept { keeping.save() }
  } else if not open_newest() {
    open_new(:bare, studio.palette)
  }
}
