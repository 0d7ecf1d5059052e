// A picture is a floor, with its name and its palette.
import ../rules/floor { Floor }
import ./palette { Palette }

pub const max_name = 60

pub type Name = Text where 1 <= it.char_count() <= max_name and not it.is_blank()

pub data Picture { name: Name, palette: Palette, floor: Floor }

// The name of a new picture, on a shelf that has these.
pub fn next_name(taken: [Name]) -> Name {
  highest = taken.filter_map(number_in).max() else 0
  "Picture {max(highest, taken.size) + 1}"
}

fn number_in(name: Name) -> Int? { Int(try u32.of(try name.strip_prefix("Picture ")?.to_int())) }

// A file's name without its extension, if that leaves anything.
pub fn name_of_file(file_name: Str) -> Name? {
  (stem, extension) = file_name.cut_last('.')
  Name.of((if extension?.lower_ascii() == "svg" { stem } else { file_name }).first_chars(max_name))
}

expect name_of_file("v1.2.SVG") == "v1.2" and name_of_file("v1.2") == "v1.2"
expect name_of_file("é".repeat(70) + ".svg") == "é".repeat(60) and name_of_file(" .svg") is none

pub fn copy_name(name: Name) -> Name {
  Name.of("{name.first_chars(max_name - 5)} copy") else panic("it's short enough, and not blank")
}

expect copy_name("Egg") == "Egg copy"
expect copy_name("🥚".repeat(60)) == "🥚".repeat(55) + " copy"

expect next_name([]) == "Picture 1"
expect next_name(["Egg"]) == "Picture 2"
expect next_name(["Picture 7", "Picture 3"]) == "Picture 8"
expect next_name(["Picture 9223372036854775807", "Picture -5"]) == "Picture 3"

expect Name.of("🥚".repeat(60)) is not none and Name.of("a".repeat(61)) is none
expect Name.of("") is none and Name.of(" \t\u{3000}") is none
