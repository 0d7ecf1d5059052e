// One picture, as older builds kept it in the browser and saved it as a file. It's in Midnight, and
// has a line that's been pushed, a fine ring, a medium dot and a pin.

const line =
  "4000,3600 4078,3600 4153,3600 4225,3600 4297,3600 4366,3600 4431,3600 4489,3600 4533,3600"

const ring = "7207,2968 7205,3049 7171,3122 7113,3177 7037,3205 6956,3202 6883,3169 6829,3110 "
  + "6801,3035 6804,2954 6837,2881 6896,2826 6971,2798 7051,2801 7124,2834 7179,2893"

fn beads(places: Str) -> Text {
  `{"beads":[{"x":` + places.replace(",", `,"y":`).replace(" ", `},{"x":`) + `}],`
}

// What the last build without a shelf kept under the keys "picture" and "theme".
pub const old_floor = `{"shape":"wide","lines":[`
  + beads(line)
  + `"is_closed":false,"style":{"paint":0,"weight":"bold"},"pushed_from":600},`
  + beads(ring)
  + `"is_closed":true,"style":{"paint":1,"weight":"fine"}},`
  + beads("4700,3600")
  + `"is_closed":false,"style":{"paint":2,"weight":"medium"}}],`
  + `"pins":[{"at":{"x":10000,"y":1000},"reach":260}]}`

pub const old_palette = `"midnight"`

const line_curve =
  "M4000,3600L4039,3600Q4078,3600 4115.5,3600Q4153,3600 4189,3600Q4225,3600 4261,3600"
    + "Q4297,3600 4331.5,3600Q4366,3600 4398.5,3600Q4431,3600 4460,3600Q4489,3600 4511,3600"
    + "L4533,3600"

const ring_curve = "M7193,2930.5Q7207,2968 7206,3008.5Q7205,3049 7188,3085.5Q7171,3122 7142,3149.5"
  + "Q7113,3177 7075,3191Q7037,3205 6996.5,3203.5Q6956,3202 6919.5,3185.5Q6883,3169 6856,3139.5"
  + "Q6829,3110 6815,3072.5Q6801,3035 6802.5,2994.5Q6804,2954 6820.5,2917.5"
  + "Q6837,2881 6866.5,2853.5Q6896,2826 6933.5,2812Q6971,2798 7011,2799.5Q7051,2801 7087.5,2817.5"
  + "Q7124,2834 7151.5,2863.5Q7179,2893 7193,2930.5Z"

// Each line's path, paint and width, as they're drawn now.
pub const old_lines: List<Text> = [
  line_curve,
  "#ff5d8f",
  "100",
  ring_curve,
  "#ffc857",
  "30",
  "M4700,3600Z",
  "#4ce0b3",
  "64",
]

// From that same build.
pub const svg_before_shelf = """
  <svg xmlns='http://www.w3.org/2000/svg' width='1280' height='720'
    viewBox='0 0 12800 7200' fill='none' stroke-linecap='round' stroke-linejoin='round'>
  <rect width='12800' height='7200' fill='#15172e'/>
  <path d='M{line}' stroke='#ff5d8f' stroke-width='100'/>
  <path d='M{ring}Z' stroke='#ffc857' stroke-width='30'/>
  <path d='M4700,3600Z' stroke='#4ce0b3' stroke-width='64'/>
  </svg>
  """

// From the last build that drew straight links, which had a shelf.
pub const svg_before_curves = """
  <svg xmlns='http://www.w3.org/2000/svg' width='1280' height='720'
    viewBox='0 0 12800 7200' fill='none' stroke-linecap='round' stroke-linejoin='round'>
  <defs><desc>eyJuYW1lIjoiVG9tICYgXCJKb1wiIDxiPiIsInBpbnMiOlt7ImF0Ijp7IngiOjEwMDAwLCJ5IjoxMDAwfSwicmVhY2giOjI2MH1dfQ==</desc></defs>
  <rect width='12800' height='7200' fill='#15172e'/>
  <path d='M{line}' stroke='#ff5d8f' stroke-width='100' data-painted='600'/>
  <path d='M{ring}Z' stroke='#ffc857' stroke-width='30'/>
  <path d='M4700,3600Z' stroke='#4ce0b3' stroke-width='64'/>
  </svg>
  """
