import ./hex { is_rim }
import ./voyage { Voyage }

test "every level starts with all its boats waiting on the rim" {
  level = levels[each(0..levels.size)]
  expect Voyage(level).homes.all(home => home is none)
  expect level.boats.all(boat => is_rim(boat.anchorage))
}

test "every level is won by the last cast of its solution, with casts to spare" {
  level = levels[each(0..levels.size)]
  voyage = Voyage.replay(level, level.solution)
  expect (voyage.stage(), voyage.casts) == (:won, level.solution)
  expect voyage.casts_left() >= 3
}
