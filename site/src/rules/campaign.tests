import ./hex { is_rim }
import ./voyage { Voyage }

test "every level starts with all its boats waiting on the rim" {
  level = levels[each(0..levels.size)]
  expect Voyage(level).homes.all(home => home is none)
  expect level.boats.all(boat => is_rim(boat.anchorage))
}

test "every level is won by the last cast of its solution, with casts to spare" {
  level = levels[each(0..levels.size)]
  voyage = Voyage.replay(level, level.solution)
  expect (voyage.stage(), voyage.casts) == (:won, level.solution)
  expect voyage.casts_left() >= 3
}

test "the giant sits on his hill once the last level is won, and not before" {
  finale = levels[9]
  expect Voyage.replay(finale, finale.solution).giants_seat() == at(1, -1)
  expect Voyage.replay(finale, finale.solution[..9]).giants_seat() is none
  expect Voyage.replay(levels[0], levels[0].solution).giants_seat() is none
}
