import ../art/any_picture { Recipe }
import ../art/picture { Picture }
import ../rules/line { Line }
import ../rules/point { Point }
import ../rules/samples { floor_of }

fn kept_with(lines: [Line]) -> Kept {
  floor = floor_of(lines)
  Kept { picture: Picture { name: "Egg", palette: :clay, floor }, changed: 5 }
}

test "any picture is unpacked as it was packed" (recipe: Recipe, changed: Stamp) {
  kept = Kept { picture: recipe.picture(), changed }
  expect unpack(pack(kept)) == kept
}

const two_dots = `{"name":"Egg","theme":"clay","changed":5,"shape":"wide","pins":[],"lines":[`
  + `{"beads":"MgAcIA==","is_closed":false,"style":{"paint":0,"weight":"bold"}},`
  + `{"beads":"AAEAAg==","is_closed":false,"style":{"paint":0,"weight":"bold"}}]}`

test "a picture is read and written as the shelf has always kept it" {
  kept = kept_with([Line { beads: [Point(12_800, 7200)] }, Line { beads: [Point(1, 2)] }])
  expect unpack(two_dots) == kept and pack(kept) == two_dots
}

test "text that's damaged, or whose lines break a rule, is no picture" {
  (part, damaged) = each(
    ("]}", ""),
    ("Egg", " "),
    ("clay", "mud"),
    (`"changed":5`, `"changed":9223372036854775807`),
    ("wide", "tall"),
    ("AAEAAg==", ""),
    ("AAEAAg==", "AAEAAgA="),
    ("AAEAAg==", "/////w=="),
    ("AAEAAg==", "MgAcIA=="),
    (`"is_closed":false`, `"is_closed":true`),
    (`"is_closed":false`, `"is_closed":false,"pushed_from":1`),
  )
  expect unpack(two_dots.replace(part, damaged)) is none
}

test "thirty floors that are full from edge to edge take under a third of a site's storage" {
  lines =
    List.filled_by(52, row => Line { beads: List.filled_by(181, i => Point(71 * i, 141 * row)) })

  expect 30 * pack(kept_with(lines)).size < 5_242_880 / 3
}
