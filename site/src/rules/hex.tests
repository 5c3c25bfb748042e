test "the sea has 127 tiles, and 36 of them are its rim" {
  expect hexes.size == tile_count
  expect hex_of(middle) == Hex { q: 0, r: 0 }
  expect all_tiles.count(tile => is_rim(tile)) == 36
  expect tile_at(6, 1) is none
}

test "a tile's neighbors are the tiles on its six sides" {
  sides = [(0, -1), (1, -1), (-1, 0), (1, 0), (-1, 1), (0, 1)]
  for tile in 0..tile_count {
    here = hex_of(tile)
    expect neighbors(tile) == sides.filter_map(((q, r)) => tile_at(here.q + q, here.r + r))
    expect is_rim(tile) == (neighbors(tile).size < 6)
  }
}

test "a step goes to a neighbor, and the opposite step comes back" {
  tile = each(0..tile_count)
  (there, back) = each((Direction.north, Direction.south), (Direction.west, Direction.east))
  next = step(tile, there)
  expect if next == tile {
    is_rim(tile)
  } else {
    distance(tile, next) == 1 and step(next, back) == tile
  }
}
