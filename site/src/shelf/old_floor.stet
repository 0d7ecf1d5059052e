// Before there was a shelf, the page kept one floor and one palette. That floor is moved onto the
// shelf as the page starts. Until it can be, it's listed as a picture whose id is the old key.
part of shelf

const old_key = "picture"
live old_floor = storage.slot(old_key, Floor().unchecked(), from_text: read_floor)
pub live old_palette = storage.slot("theme", Palette.playroom)

fn is_old_floor(key: Str) -> Bool { key == old_key }

// If it was changed while it was listed there, it's packed like any other picture.
fn read_old(text: Str) -> Kept? {
  if unpack(text) is some(kept) { return kept }
  @old_floor.read_again()
  floor = try @old_floor.found?.checked()
  Kept { picture: Picture { name: next_name([]), palette: @old_palette.value, floor }, changed: 0 }
}

// Moves the old floor out of the reach of an older build, and returns its new id. If it's damaged,
// or there's no room, it's listed where it is.
pub fn move_old_floor() -> Text? {
  claim before remove(removed) {
    removed == old_key and (has returned true or keep returned true)
  }

  Entry { text, kept } = try copy @entries.get(old_key)
  picture = try kept?.picture

  // Tabs that start together pick the same id, so it's on the shelf only once.
  id = "{prefix}old-{crc.crc32(0, text)}"
  if not has(id) and not keep(id, picture) { return none }
  _ = remove(old_key)
  id
}
