test "every uncharted sea starts with three boats waiting, and can be won in par" {
  set_time_limit(5m)
  level = uncharted_level(each(1..=sea_count))
  expect Voyage(level).homes == [none, none, none]
  voyage = Voyage.replay(level, level.solution)
  expect (voyage.stage(), voyage.casts) == (:won, level.solution)
  expect level.par() >= 3
}

// A saved game is only a number and some casts, so a change to the generator would scramble it.
test "a number gives the sea that it always has" {
  level = uncharted_level(7)
  expect level.par() == 5
  expect level.boats.flat_map(boat => boat.needs)
    == [:hill(3), :wreck, :timber(5), :beach, :room(14), :harbor]
}
