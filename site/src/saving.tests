import test_tabs { open_tab, becomes_true }
import ./doodler { draw, stripe }

with test_tabs

test "each SVG has the lines that are on the floor, and no pins" {
  tab = open_tab("/")
  expect tab.is_disabled("Save")
  draw(tab, [(4000, 1000), (4000, 3000)])
  draw(tab, [(3000, 2000), (5000, 2000)])
  tab.click("Pin")
  draw(tab, [(8000, 3000)])
  tab.click("Palette")
  tab.click("Midnight")
  expect stripe(tab, 2, "stroke") == "#ffc857"
  for choice in ["SVG, in color", "SVG, thin black lines"] {
    tab.click("Save")
    tab.click(choice)
  }

  [painted, pen] = tab.downloads().map(file => file.body.utf8_lossy()) else panic("two files")
  expect painted.contains("<rect width='12800' height='7200' fill='#15172e'/>")
  expect painted.contains("<path d='{stripe(tab, 1)}' stroke='#ff5d8f' stroke-width='100'/>")
  expect painted.contains("<path d='{stripe(tab, 2)}' stroke='#ffc857' stroke-width='100'/>")
  expect painted.lines().size == 6
  for n in 1..=2 {
    expect pen.contains("<path d='{stripe(tab, n)}' stroke='#000000' stroke-width='20'/>")
  }

  expect pen.lines().size == 5
}

test "a PNG is 2560 by 1440" {
  tab = open_tab("/")
  draw(tab, [(4000, 1000)])
  tab.click("Save")
  tab.click("PNG picture")
  expect becomes_true(10s, () => tab.downloads().size == 1)
  bytes = tab.downloads()[0].body
  expect bytes[1..4] == "PNG".bytes and bytes.be32(16) == 2560 and bytes.be32(20) == 1440
}
