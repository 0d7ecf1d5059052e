// The pictures that the browser keeps. Each has a key of its own, which is its id, so keeping one
// can't disturb another. Text is stored at once, so it can be kept even as the page is closed.
import crc
import page
import storage
import ../art/palette { Palette }
import ../art/picture { Name, Picture, next_name }
import ../rules/floor { Floor, read_floor }
import ./packing { Kept, Stamp, last_stamp, pack, unpack }

// Before there was a shelf, the page kept one floor and one palette.
pub const old_key = "picture"
live old_floor = storage.slot(old_key, Floor().unchecked(), from_text: read_floor)
pub live old_palette = storage.slot("theme", Palette.playroom)

const prefix = "{old_key}/"

// A picture that's damaged has only its text.
data Entry { text: Text, kept: Kept? }

var entries = Map<Text, Entry>()

pub fn new_id() -> Text { "{prefix}{page.uuid()}" }

pub fn is_empty() -> Bool { @entries.is_empty() }
pub fn has(id: Str) -> Bool { @entries.has(id) }
pub fn is_damaged(id: Str) -> Bool { @entries.get(id) is some(entry) and entry.kept is none }
pub fn get(id: Str) -> Kept? { @entries.get(id)?.kept }

// The damaged ones come last.
pub live newest_first = @entries.keys().sorted_by(id => -(changed(id) else -1))

fn changed(id: Str) -> Int? { Int(try @entries.get(id)?.kept?.changed) }

pub fn new_name() -> Name {
  next_name(@entries.values().filter_map(entry => entry.kept?.picture.name))
}

// A change comes after all the others, even if the clock has been put back.
pub fn new_stamp() -> Stamp {
  latest = @entries.keys().filter_map(changed).max() else 0
  min(max(Clock.now().ms(), latest + 1), last_stamp)
}

// Returns false, and changes nothing, if the browser refuses.
pub fn keep(id: Str, picture: Picture) -> Bool {
  // It writes just this picture, and never removes one to make room.
  claim before Storage.set(area, key, value) {
    area == :local and key == id and value is some(text) and unpack(text)?.picture == picture
  }

  kept = Kept { picture, changed: new_stamp() }
  text = pack(kept)
  if not Storage.set(:local, id, text) { return false }
  @entries[id] = Entry { text, kept }
  true
}

// Returns false if the picture is still there.
pub fn remove(id: Str) -> Bool {
  claim before Storage.set(_, key, _) { key == id }

  if not Storage.set(:local, id, none) { return false }
  _ = @entries.swap_remove(id)
  true
}

// Takes in what other tabs have kept or deleted.
pub fn read_all() {
  ids = Storage.keys(:local).filter(key => key == old_key or key.starts_with(prefix))
  @entries.retain((id, _) => ids.has(id))
  for id in ids { read_one(id) }
}

pub fn read_one(id: Str) {
  text = Storage.get(:local, id) else {
    _ = @entries.swap_remove(id)
    return
  }

  if @entries.get(id)?.text == text { return }
  kept = unpack(text)
  @entries[id] = Entry {
    text,
    kept: if kept is none and id == old_key { read_old_floor() } else { kept },
  }
}

fn read_old_floor() -> Kept? {
  @old_floor.read_again()
  floor = try @old_floor.found?.checked()
  Kept { picture: Picture { name: next_name([]), palette: @old_palette.value, floor }, changed: 0 }
}

// Moves the old floor out of the reach of an older build, and returns its new id. If it's damaged,
// or there's no room, it's listed where it is.
pub fn move_old_floor() -> Text? {
  claim before remove(removed) {
    removed == old_key and (has returned true or keep returned true)
  }

  Entry { text, kept } = try copy @entries.get(old_key)
  picture = try kept?.picture

  // Tabs that start together pick the same id, so it's on the shelf only once.
  id = "{prefix}old-{crc.crc32(0, text)}"
  if not has(id) and not keep(id, picture) { return none }
  _ = remove(old_key)
  id
}
