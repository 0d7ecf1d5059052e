// The pictures that the browser keeps. Each has a key of its own, which is its id, so keeping one
// can't disturb another. Text is stored at once, so it can be kept even as the page is closed.
import crc
import page
import storage
import ../art/palette { Palette }
import ../art/picture { Name, Picture, next_name }
import ../rules/floor { Floor, read_floor }
import ./packing { Kept, Stamp, last_stamp, pack, unpack }

part old_floor

const prefix = "picture/"

// A watch hears every key that starts with what it's given. This is the start of every picture's
// id, and the whole of the old floor's key.
pub const watched = "picture"
expect prefix.starts_with(watched) and old_key.starts_with(watched)

// A picture that's damaged has only its text.
data Entry { text: Text, kept: Kept? }

var entries = Map<Text, Entry>()

pub fn new_id() -> Text { "{prefix}{page.uuid()}" }

pub fn is_empty() -> Bool { @entries.is_empty() }
pub fn has(id: Str) -> Bool { @entries.has(id) }
pub fn is_damaged(id: Str) -> Bool { @entries.get(id) is some(entry) and entry.kept is none }
pub fn get(id: Str) -> Kept? { @entries.get(id)?.kept }

// The damaged ones come last.
pub live newest_first = @entries.keys().sorted_by(id => -(changed(id) else -1))

fn changed(id: Str) -> Int? { Int(try @entries.get(id)?.kept?.changed) }

pub fn new_name() -> Name {
  next_name(@entries.values().filter_map(entry => entry.kept?.picture.name))
}

// A change comes after all the others, even if the clock has been put back.
pub fn new_stamp() -> Stamp {
  latest = @entries.keys().filter_map(changed).max() else 0
  min(max(Clock.now().ms(), latest + 1), last_stamp)
}

// Returns false, and changes nothing, if the browser refuses.
pub fn keep(id: Str, picture: Picture) -> Bool {
  // It writes just this picture, and never removes one to make room.
  claim before Storage.set(area, key, value) {
    area == :local and key == id and value is some(text) and unpack(text)?.picture == picture
  }

  kept = Kept { picture, changed: new_stamp() }
  text = pack(kept)
  if not Storage.set(:local, id, text) { return false }
  @entries[id] = Entry { text, kept }
  true
}

// Returns false if the picture is still there.
pub fn remove(id: Str) -> Bool {
  claim before Storage.set(_, key, _) { key == id }

  if not Storage.set(:local, id, none) { return false }
  _ = @entries.swap_remove(id)
  true
}

// Takes in what other tabs have kept or deleted.
pub fn read_all() {
  ids = Storage.keys(:local).filter(key => key.starts_with(prefix) or is_old_floor(key))
  @entries.retain((id, _) => ids.has(id))
  for id in ids { read_one(id) }
}

pub fn read_one(id: Str) {
  text = Storage.get(:local, id) else {
    _ = @entries.swap_remove(id)
    return
  }

  if @entries.get(id)?.text == text { return }
  @entries[id] = Entry { text, kept: if is_old_floor(id) { read_old(text) } else { unpack(text) } }
}
