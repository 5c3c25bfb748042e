import ./samples { at, three_islands }

test "a forecast lists what would rise and what would surface" {
  forecast = Forecast(three_islands().seabed, at(-3, 4))
  expect forecast.surfacing == [at(-3, 3), at(-2, 3), at(-4, 4), at(-2, 4), at(-4, 5), at(-3, 5)]
  expect Forecast(three_islands().seabed, at(3, 0)).rising == [at(3, 0)]
}
