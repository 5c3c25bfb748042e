test "every uncharted sea starts with three boats waiting, and can be won in par" {
  set_time_limit(5m)
  level = uncharted_level(each(1..=sea_count))
  expect Voyage(level).homes == [none, none, none]
  voyage = Voyage.replay(level, level.solution)
  expect (voyage.stage(), voyage.casts) == (:won, level.solution)
  expect level.par() >= 3
}
