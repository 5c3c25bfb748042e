import ./hex { all_tiles }

test "a wide brush covers a tile and its neighbors, but none on the outer ring" {
  expect Brush.wide.tiles(63).sorted() == [50, 51, 62, 63, 64, 75, 76]
  expect Brush.wide.tiles(8).sorted() == [8, 9, 16, 17]
  expect Brush.wide.tiles(10).sorted() == [9, 10, 11, 18, 19]
  expect Brush.narrow.tiles(63) == [63]
}

// The readout counts the list, so a tile mustn't be in it twice.
test "a wide brush has each of its tiles once, wherever it's aimed" {
  for aimed in all_tiles.filter(tile => not is_rim(tile)) {
    expect Brush.wide.tiles(aimed).sorted()
      == all_tiles.filter(tile => distance(aimed, tile) <= 1 and not is_rim(tile))
  }
}
