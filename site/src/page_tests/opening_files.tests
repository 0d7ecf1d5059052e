// Opening an SVG from the shelf.
import test_tabs { css, open_tab }
import ../art/old_saves { old_lines, svg_before_curves, svg_before_shelf }
import ./doodler {
  choose, download, draw, line_count, open_bare, open_file, rename_picture, scene, shelf_names,
  shelf_texts, shown_length,
}

with test_tabs

test "a color SVG opens whole in another browser, and each time as a new picture" {
  set_time_limit(120s)
  tab = open_bare()
  draw(tab, [(4000, 3600), (7000, 3600)])
  draw(tab, [(2000, 3600), (4800, 3600)])
  tab.click("Eraser")
  draw(tab, [(3000, 3600)])
  expect line_count(tab) == 1 and shown_length(tab, 1) < 2150.0
  tab.click("Pin")
  draw(tab, [(10_000, 1000)])
  choose(tab, "Palette", "Lagoon")
  name = `Tom & "Jo" <b>`
  rename_picture(tab, "Picture 1", name)
  file = download(tab, "SVG, in color")

  other = open_tab("/", browser: "other")
  open_file(other, "anything.svg", file)
  expect scene(other) == scene(tab) and shelf_names(other) == ["{name}*"]
  expect download(other, "SVG, in color") == file
  draw(other, [(2000, 3600), (8000, 3600)])
  expect shown_length(other, 1) >= 1500.0
  pushed = scene(other)

  open_file(other, "anything.svg", file)
  expect scene(other) == scene(tab) and shelf_names(other) == ["{name}*", name]
  choose(other, "Pictures", css(".shelved:nth-child(2) .cover"))
  expect scene(other) == pushed
}

test "a color SVG from before the shelf opens in its palette, with no pin, named after its file" {
  set_time_limit(120s)
  tab = open_bare()
  open_file(tab, "lines-that-make-room (2).svg", svg_before_shelf)
  tab.reload()
  expect scene(tab)[2..] == old_lines and shelf_names(tab) == ["lines-that-make-room (2)*"]
}

test "a color SVG from before lines were curves opens whole, and is drawn in curves" {
  set_time_limit(120s)
  tab = open_bare()
  open_file(tab, "old.svg", svg_before_curves)
  expect scene(tab)[2..] == old_lines + ["translate(10000 1000)", "181"]
  expect shelf_names(tab) == [`Tom & "Jo" <b>*`]
}

test "a file that's refused says why, and changes nothing" {
  set_time_limit(120s)
  tab = open_bare()
  draw(tab, [(4000, 3600), (7000, 3600)])
  color = download(tab, "SVG, in color").utf8_lossy()
  across = "<path d='M5000,3500 5000,3600 5000,3700' stroke='#e4502e' stroke-width='100'/>\n</svg>"
  files = [
    (download(tab, "PNG picture"), "It isn't an SVG"),
    (download(tab, "SVG, thin black lines"), "thin black lines"),
    (List<u8>(), "It's empty"),
    (concat([color[..color.size / 2]]), "It's cut short"),
    (concat([color.replace("</svg>", across)]), "break the rules"),
    (concat([color.replace("</svg>", "<script>alert(1)</script></svg>")]), "Another program"),
  ]

  (mine, kept) = (scene(tab), shelf_texts(tab))
  for (contents, reason) in files {
    open_file(tab, "<img src=x>.svg", contents)
    expect tab.has_text(css(".shelf .alert"), "“<img src=x>.svg” wasn't opened.")
    expect tab.has_text(css(".shelf .alert"), reason)
    tab.click("Close")
    expect scene(tab) == mine and shelf_texts(tab) == kept and tab.is_enabled("Undo")
  }
}
