import ./samples { at, three_islands }

test "a forecast lists what would rise and what would surface" {
  forecast = Forecast(three_islands().seabed, at(-3, 4))
  expect forecast.surfacing == [at(-3, 3), at(-2, 3), at(-4, 4), at(-2, 4), at(-4, 5), at(-3, 5)]
  expect Forecast(three_islands().seabed, at(3, 0)).rising == [at(3, 0)]
}

test "a tile is described by its ground, its height and its water" {
  coast = three_islands()
  expect describe_tile(coast, at(-2, -1)) == "Clay with a forest at 2, dry"
  expect describe_tile(coast, at(-4, 0)) == "Sand with a wreck at 1, dry"
  expect describe_tile(coast, at(3, 0)) == "Rock at −2, in a harbor"
  expect describe_tile(coast, at(-3, 0)) == "Sand at 0, in a lagoon"
}

test signed {
  -3 => "−3"
  -2 => "−2"
  -1 => "−1"
  0  => "0"
  1  => "1"
  2  => "2"
  3  => "3"
  4  => "4"
  5  => "5"
  6  => "6"
}

test explain {
  Snag.too_high          => "The rod can't lift it any higher."
  Snag.rim_would_surface => "That would beach the outer ring, where the boats wait."
  Snag.too_deep          => "It can't go any deeper."
  Snag.rim_is_fixed      => "The outer ring has to stay bare sand."
  Snag.off_the_rim       => "Boats wait on the outer ring."
  Snag.fleet_is_full     => "A sea has room for only four boats."
}
