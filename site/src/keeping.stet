// Keeps the open picture on the shelf, and in step with other tabs. It's saved as it's opened, and
// if another tab's work changes its standing. editing.stet saves the doodler's changes.
import json { Json }
import storage
import ./art/picture { Picture }
import ./shelf/packing { Kept, pack }
import ./shelf/shelf
import ./studio

// How the open picture stands with the shelf.
pub type Standing =
  // It's on the shelf, or will be as the stroke that's under way ends.
  | kept
  // It's a new floor that the doodler hasn't changed, so it doesn't belong there yet.
  | untouched
  // It has gone from the shelf, and hasn't been changed since.
  | deleted
  // The browser refused its latest change.
  | unkept

Standing is Json

pub var open_id = ""
pub var standing = Standing.untouched

// The open picture as the shelf last had it, which shows whether it has changed.
var shelved: Picture? = none

// What a tab needs to come back after a reload. It has a copy of a picture that the shelf lacks.
pub data Bookmark { id: Text, standing: Standing, packed: Text? }
Bookmark is Json { is_saved = true }

const bookmark_key = "open"

pub fn read_bookmark() -> Bookmark? {
  json.try_decode<Bookmark>(try Storage.get(:session, bookmark_key))
}

// Starts to keep the picture that the studio shows under this id.
pub fn track(id: Str, stands: Standing, last_shelved: Picture?) {
  @open_id = id
  @standing = stands
  @shelved = last_shelved
  save()
}

// The doodler has changed the picture, so it belongs on the shelf.
pub fn touch() {
  if @standing == :untouched { @standing = :kept }
}

pub fn save() {
  avoid_damage()
  picture = studio.picture()
  if @standing != :untouched { @standing = shelve(picture) }
  mark_place(picture)
}

// A picture that hasn't changed stays where it is on the shelf, or stays deleted.
fn shelve(picture: Picture) -> Standing {
  if @shelved == picture { return kept_or_deleted() }
  if not shelf.keep(@open_id, picture) { return :unkept }
  @shelved = picture
  :kept
}

fn kept_or_deleted() -> Standing {
  if shelf.has(@open_id) { :kept } else { :deleted }
}

pub fn mark_place(picture: Picture) {
  claim before Storage.set(area, _, _) { area == :session }

  packed = if @standing == :kept {
    none
  } else {
    some(pack(Kept { picture, changed: shelf.new_stamp() }))
  }

  _ = Storage.set(:session, bookmark_key, json.encode(Bookmark {
    id: @open_id,
    standing: @standing,
    packed,
  }))
}

// A damaged picture stays until it's deleted, so the one on the screen can't be kept in its place.
fn avoid_damage() {
  shelf.read_one(@open_id)
  if shelf.is_damaged(@open_id) { @open_id = shelf.new_id() }
}

live other_tabs = storage.watch(shelf.watched, on.outside_change: catch_up())

// Takes up what other tabs have done. A new name or palette doesn't disturb the brush.
pub fn catch_up() {
  was = @standing
  shelf.read_all()
  avoid_damage()
  if shelf.get(@open_id)?.picture is some(theirs) and @shelved != theirs {
    if @shelved?.floor == theirs.floor {
      studio.relabel(theirs.name, theirs.palette)
    } else {
      studio.show(theirs)
    }

    @shelved = theirs
  }

  if @shelved is not none { @standing = kept_or_deleted() }

  // The bookmark has to follow the standing, and a change that was refused may fit now.
  if @standing != was or was == :unkept { save() }
}
