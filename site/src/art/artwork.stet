// What the doodler calls a picture: a floor, with its name and its palette.
import ../rules/floor { Floor }
import ./theme { Theme }

pub const max_name = 60

pub type Name = Text where 1 <= it.char_count() <= max_name and not it.is_blank()

pub data Artwork { name: Name, theme: Theme, floor: Floor }

// The name of a new picture, on a shelf that has these.
pub fn next_name(taken: [Name]) -> Name {
  highest = taken.filter_map(number_in).max() else 0
  "Picture {max(highest, taken.size) + 1}"
}

fn number_in(name: Name) -> Int? { Int(try u32.of(try name.strip_prefix("Picture ")?.to_int())) }

pub fn copy_name(name: Name) -> Name {
  Name.of("{name.first_chars(max_name - 5)} copy") else panic("it's short enough, and not blank")
}

expect copy_name("Egg") == "Egg copy"
expect copy_name("🥚".repeat(60)) == "🥚".repeat(55) + " copy"

expect next_name([]) == "Picture 1"
expect next_name(["Egg"]) == "Picture 2"
expect next_name(["Picture 7", "Picture 3"]) == "Picture 8"
expect next_name(["Picture 9223372036854775807", "Picture -5"]) == "Picture 3"

expect Name.of("🥚".repeat(60)) is not none and Name.of("a".repeat(61)) is none
expect Name.of("") is none and Name.of(" \t\u{3000}") is none
