test "every stroke of every pattern is painted in full, on either floor" {
  set_time_limit(120s)
  (pattern, lines, loops) = each(
    (Pattern.bare, 0, 0),
    (Pattern.currents, 21, 6),
    (Pattern.stripes, 22, 0),
    (Pattern.whirlpool, 7, 0),
    (Pattern.garden, 18, 12),
  )
  var script = pattern.script(each(Shape.wide, Shape.tall))
  for edit stroke in script.strokes {
    while stroke.is_busy() { stroke.advance(edit script.floor, 100_000) }
    expect stroke.stage is :lifted | :closed
  }

  expect script.floor.lines.size == lines
  expect script.floor.lines.count(line => line.is_closed) == loops
}

test "a wave of the rock garden, which is painted along the others, doesn't drag them with it" {
  var script = Pattern.garden.script(:wide)
  for edit stroke in script.strokes {
    while stroke.is_busy() { stroke.advance(edit script.floor, 100_000) }
  }

  waves = script.floor.lines.filter(line => not line.is_closed)
  expect waves.size == 6
  expect waves.all(line => line.beads[0].x < 800 and line.beads[line.beads.size - 1].x > 12_000)
}
