// What the last build without a shelf kept in the browser, and the SVG that it saved. The picture
// is in Midnight, and has a line that's been pushed, a fine ring, a medium dot and a pin.

const line =
  "4000,3600 4078,3600 4153,3600 4225,3600 4297,3600 4366,3600 4431,3600 4489,3600 4533,3600"

const ring = "7207,2968 7205,3049 7171,3122 7113,3177 7037,3205 6956,3202 6883,3169 6829,3110 "
  + "6801,3035 6804,2954 6837,2881 6896,2826 6971,2798 7051,2801 7124,2834 7179,2893"

fn beads(places: Str) -> Text {
  `{"beads":[{"x":` + places.replace(",", `,"y":`).replace(" ", `},{"x":`) + `}],`
}

pub const old_floor = `{"shape":"wide","lines":[`
  + beads(line)
  + `"is_closed":false,"style":{"paint":0,"weight":"bold"},"pushed_from":600},`
  + beads(ring)
  + `"is_closed":true,"style":{"paint":1,"weight":"fine"}},`
  + beads("4700,3600")
  + `"is_closed":false,"style":{"paint":2,"weight":"medium"}}],`
  + `"pins":[{"at":{"x":10000,"y":1000},"reach":260}]}`

pub const old_theme = `"midnight"`

// Each line's path, paint and width.
pub const old_stripes: List<Text> = [
  "M{line}",
  "#ff5d8f",
  "100",
  "M{ring}Z",
  "#ffc857",
  "30",
  "M4700,3600Z",
  "#4ce0b3",
  "64",
]

pub const old_svg = """
  <svg xmlns='http://www.w3.org/2000/svg' width='1280' height='720'
    viewBox='0 0 12800 7200' fill='none' stroke-linecap='round' stroke-linejoin='round'>
  <rect width='12800' height='7200' fill='#15172e'/>
  <path d='M{line}' stroke='#ff5d8f' stroke-width='100'/>
  <path d='M{ring}Z' stroke='#ffc857' stroke-width='30'/>
  <path d='M4700,3600Z' stroke='#4ce0b3' stroke-width='64'/>
  </svg>
  """
