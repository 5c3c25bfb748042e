import ./hex { distance, middle }

test "with nothing in the way, a flood counts steps as the gull flies" (start: Tile) {
  steps = flood(start, (_, _) => true)
  for tile in 0..tile_count { expect steps[tile] == distance(start, tile) }
}

test "a flood goes round a wall, and never gets inside a closed one" {
  steps = flood(middle - 2, (_, to) => distance(to, middle) != 1)
  expect steps[middle + 2] == 6
  expect steps[middle] is none
}
