import ../rules/hex { middle }
import ../rules/samples { at, three_islands }
import ../rules/seabed { Grounds }

test "a cliff's face belongs to the cliff, and its top hides the water behind" {
  seabed = three_islands().seabed
  stack = at(-3, 4)
  expect tile_under(seabed, center(stack).plus(0.0, 15.0)) == stack
  expect tile_under(seabed, center(at(-3, 3)).plus(15.0, 5.0)) == stack
  expect tile_under(seabed, Point { y: horizon }) is none
}

test "some of every tile can be pointed at, however the land is piled" (
  grounds: Grounds,
  hauls: List<(Tile, u8)>,
) {
  var seabed = Seabed(grounds)
  for (tile, times) in hauls[..min(hauls.size, 6)] {
    for _ in 0..times % 11 {
      seabed.haul(tile) catch _ { break }
    }
  }

  for tile in all_tiles {
    far_corner = top(tile, F64(seabed.heights[tile])).plus(0.0, 3.0 - half_depth)
    expect tile_under(seabed, far_corner) == tile
  }
}

test "the whole sea fits on a canvas of any shape" {
  camera = each(Camera { width: 390.0, height: 700.0 }, Camera { width: 1600.0, height: 400.0 })
  for tile in all_tiles {
    point = camera.to_canvas(center(tile))
    expect 10.0 < point.x < camera.width - 10.0 and 10.0 < point.y < camera.height - 10.0
  }

  point = camera.to_canvas(center(middle + 2))
  expect camera.to_picture(point.x, point.y).distance(center(middle + 2)) < 0.001
}
