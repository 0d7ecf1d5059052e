// Which picture this tab has open, and keeping it on the shelf.
import json { Json }
import storage
import ./art/palette { Palette }
import ./art/picture { Name, Picture, copy_name }
import ./hand
import ./paint/pattern { Pattern }
import ./shelf/packing { Kept, pack, unpack }
import ./shelf/shelf
import ./studio

// How the open picture stands with the shelf.
pub type Standing =
  // It's on the shelf, or will be as the stroke that's under way ends.
  | kept
  // It's a new floor that the doodler hasn't changed, so it doesn't belong there yet.
  | untouched
  // It has gone from the shelf, and hasn't been changed since.
  | deleted
  // The browser refused its latest change.
  | unkept

Standing is Json

pub var open_id = ""
pub var standing = Standing.untouched

// The open picture as the shelf last had it, which shows whether it has changed.
var shelved: Picture? = none

// The shelf as this tab shows it. The open picture is there even if it has yet to be kept. With
// a stroke under way it's first already, so that no card moves when that stroke is saved.
pub live listed = if @standing is :untouched | :unkept or not studio.strokes.is_empty() {
  [@open_id] + shelf.newest_first.filter(id => id != @open_id)
} else {
  shelf.newest_first
}

// Returns none if the picture is damaged, or has gone.
pub fn picture_of(id: Str) -> Picture? {
  if id == @open_id { some(studio.picture()) } else { shelf.get(id)?.picture }
}

// What a tab needs to come back after a reload. It has a copy of a picture that the shelf lacks.
data Bookmark { id: Text, standing: Standing, packed: Text? }
Bookmark is Json { is_saved = true }

const bookmark_key = "open"

task start {
  shelf.read_all()
  old_floor = shelf.move_old_floor()
  if read_bookmark() is some(mark) and (old_floor is none or mark.standing != :untouched) {
    if resume(mark) { return }
  }

  if not open_newest() {
    open_new(if shelf.is_empty() { :currents } else { :bare }, shelf.old_palette.value)
  }
}

fn read_bookmark() -> Bookmark? {
  json.try_decode<Bookmark>(try Storage.get(:session, bookmark_key))
}

fn resume(mark: Bookmark) -> Bool {
  own = unpack(mark.packed else return open(mark.id)) else return open(mark.id)

  // The shelf's copy wins, unless this tab has a later change that couldn't be kept.
  on_shelf = copy shelf.get(mark.id)
  if on_shelf is some(theirs) and (mark.standing != :unkept or theirs.changed >= own.changed) {
    return open(mark.id)
  }

  studio.show(own.picture)
  last_shelved = if mark.standing == :deleted { own.picture } else { on_shelf?.picture }
  track(mark.id, mark.standing, last_shelved: last_shelved)
  true
}

// Returns false if the picture is damaged, or has gone.
pub fn open(id: Str) -> Bool {
  kept = shelf.get(id) else return false
  studio.show(kept.picture)
  track(id, :kept, last_shelved: kept.picture)
  true
}

fn open_newest() -> Bool { open(copy shelf.newest_first.first() else return false) }

pub fn open_new(pattern: Pattern, palette: Palette) {
  studio.play(pattern, shelf.new_name(), palette)
  track(shelf.new_id(), :untouched)
}

// Opens a picture from outside as a new one.
pub fn add(picture: Picture) {
  studio.show(picture)
  track(shelf.new_id(), :kept)
}

fn track(id: Str, stands: Standing, last_shelved: Picture? = none) {
  hand.let_go()
  @open_id = id
  @standing = stands
  @shelved = last_shelved
  save()
}

// Why a command changed nothing.
pub table Snag | text: Str {
  gone         | "That picture has been deleted or damaged."
  no_room      | "The browser has no room to keep that. Delete a picture, and try again."
  not_deleted  | "The browser wouldn't delete that picture."
}

pub fn pick_palette(palette: Palette) {
  // The floor is saved with its palette and name, so it mustn't be older than another tab's.
  catch_up()
  relabel(studio.name, palette)
}

pub fn rename(id: Str, name: Name) {
  catch_up()
  if id == @open_id { return relabel(name, studio.palette) }
  picture = picture_of(id) else fail Snag.gone
  if name != picture.name and not shelf.keep(id, Picture { ..picture, name }) { fail Snag.no_room }
}

fn relabel(name: Name, palette: Palette) {
  if name == studio.name and palette == studio.palette { return }
  studio.relabel(name, palette)
  touch()
  save()
}

pub fn duplicate(id: Str) {
  catch_up()
  picture = picture_of(id) else fail Snag.gone
  if not shelf.keep(shelf.new_id(), Picture { ..picture, name: copy_name(picture.name) }) {
    fail Snag.no_room
  }
}

pub fn delete(id: Str) {
  catch_up()
  if shelf.has(id) and not shelf.remove(id) { fail Snag.not_deleted }
  if id != @open_id {
    // There may be room for it now.
    if @standing == :unkept { save() }
  } else if not open_newest() {
    open_new(:bare, studio.palette)
  }
}

// The doodler has changed the picture, so it belongs on the shelf.
pub fn touch() {
  if @standing == :untouched { @standing = :kept }
}

pub fn save() {
  avoid_damage()
  picture = studio.picture()
  if @standing != :untouched { @standing = shelve(picture) }
  mark_place(picture)
}

// A picture that hasn't changed stays where it is on the shelf, or stays deleted.
fn shelve(picture: Picture) -> Standing {
  if @shelved == picture { return kept_or_deleted() }
  if not shelf.keep(@open_id, picture) { return :unkept }
  @shelved = picture
  :kept
}

fn kept_or_deleted() -> Standing {
  if shelf.has(@open_id) { :kept } else { :deleted }
}

pub fn mark_place(picture: Picture) {
  claim before Storage.set(area, _, _) { area == :session }

  packed = if @standing == :kept {
    none
  } else {
    some(pack(Kept { picture, changed: shelf.new_stamp() }))
  }

  _ = Storage.set(:session, bookmark_key, json.encode(Bookmark {
    id: @open_id,
    standing: @standing,
    packed,
  }))
}

// A damaged picture stays until it's deleted, so the one on the screen can't be kept in its place.
fn avoid_damage() {
  shelf.read_one(@open_id)
  if shelf.is_damaged(@open_id) { @open_id = shelf.new_id() }
}

live other_tabs = storage.watch(shelf.old_key, on.outside_change: catch_up())

// Takes up what other tabs have done. A new name or palette doesn't disturb the brush.
pub fn catch_up() {
  was = @standing
  shelf.read_all()
  avoid_damage()
  if shelf.get(@open_id)?.picture is some(theirs) and @shelved != theirs {
    if @shelved?.floor == theirs.floor {
      studio.relabel(theirs.name, theirs.palette)
    } else {
      studio.show(theirs)
    }

    @shelved = theirs
  }

  if @shelved is not none { @standing = kept_or_deleted() }

  // The bookmark has to follow the standing, and a change that was refused may fit now.
  if @standing != was or was == :unkept { save() }
}
