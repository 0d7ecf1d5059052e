test "every stroke of every starter is painted in full, on either floor" {
  set_time_limit(120s)
  (starter, lines, loops) = each(
    (Starter.bare, 0, 0),
    (Starter.currents, 21, 6),
    (Starter.stripes, 22, 0),
    (Starter.whirlpool, 7, 0),
    (Starter.garden, 18, 12),
  )
  var script = starter.script(each(Shape.wide, Shape.tall))
  for edit stroke in script.strokes {
    while stroke.is_busy() { stroke.advance(edit script.floor, 100_000) }
    expect stroke.stage is :lifted | :closed
  }

  expect script.floor.lines.size == lines
  expect script.floor.lines.count(line => line.is_closed) == loops
}

test "a wave of the rock garden, which is painted along the others, doesn't drag them with it" {
  var script = Starter.garden.script(:wide)
  for edit stroke in script.strokes {
    while stroke.is_busy() { stroke.advance(edit script.floor, 100_000) }
  }

  waves = script.floor.lines.filter(line => not line.is_closed)
  expect waves.size == 6
  expect waves.all(line => line.beads[0].x < 800 and line.beads[line.beads.size - 1].x > 12_000)
}
