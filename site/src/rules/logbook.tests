test "every level has a number" {
  expect LevelNumber.of(levels.size) is not none and LevelNumber.of(levels.size + 1) is none
}

test "only a win earns stars, and a worse one takes none away" {
  var logbook = Logbook {}
  logbook.record(:charted(1), [63, 63], false)
  expect logbook.stars(1) == 0
  logbook.record(:charted(1), [1, 2, 63, 63, 63], true)
  expect logbook.stars(1) == 2
  logbook.record(:charted(1), [1, 2, 3, 63, 63, 63], true)
  expect (logbook.stars(1), logbook.stars(2)) == (2, 0)
  logbook.record(:charted(1), [63, 63, 63], true)
  expect logbook.stars(1) == 3
}
