import ./hex { distance, middle }

fn made_of(material: Material) -> Seabed { Seabed([Ground { material }; tile_count]) }

fn land_after(material: Material, hauls: Int) -> Int {
  var seabed = made_of(material)
  for _ in 0..hauls { seabed.haul(middle) }
  all_tiles.count(tile => seabed.is_land(tile))
}

test "sand comes up broad, and rock comes up narrow" {
  expect [3, 4, 5, 6].map(hauls => land_after(:sand, hauls)) == [0, 1, 7, 19]
  expect [4, 5, 6, 7].map(hauls => land_after(:clay, hauls)) == [1, 1, 7, 7]
  expect [4, 5, 6, 7].map(hauls => land_after(:rock, hauls)) == [1, 1, 1, 7]
}

test "a slope is limited by its upper tile, so a rock can tower over sand" {
  var grounds = [Ground {}; tile_count]
  grounds[middle] = Ground { material: :rock }
  var seabed = Seabed(grounds)
  for _ in 0..5 { seabed.haul(middle) }
  for tile in all_tiles {
    expect seabed.heights[tile] == ([2, -1, -2].get(distance(tile, middle)) else deepest)
  }
}

test "the line can't lift a tile past the highest step" {
  var seabed = made_of(:rock)
  for _ in deepest..highest { seabed.haul(middle) }
  expect seabed.haul(middle) fails Snag.too_high
}

test "a haul that would drag the rim out of the water is refused, and moves nothing" {
  var seabed = made_of(:sand)
  for _ in 0..4 { seabed.haul(middle + 5) }
  before = seabed.heights
  expect seabed.haul(middle + 5) fails Snag.rim_would_surface
  expect seabed.heights == before
}

// Raises the tile, and then props up any slope that's too steep until none is.
fn slow_haul(seabed: Seabed, hooked: Tile) -> List<Int> {
  var heights: List<Int> = all_tiles.map(tile => Int(seabed.heights[tile]))
  heights[hooked] += 1
  loop {
    before = copy heights
    for tile in all_tiles {
      for other in neighbors(tile) {
        heights[other] = max(heights[other], heights[tile] - seabed.grounds[tile].material.steepest)
      }
    }

    if heights == before { return heights }
  }
}

test "a haul matches a slow model" (grounds: Grounds, hauls: List<(Tile, u8)>) {
  var seabed = Seabed(grounds)
  for (tile, times) in hauls[..min(hauls.size, 6)] {
    for _ in 0..times % 11 {
      expected = slow_haul(seabed, tile)
      is_lawful = all_tiles.all(at => expected[at] <= if is_rim(at) { 0 } else { highest })
      expect (seabed.snag(tile) is none) == is_lawful
      if not is_lawful { break }
      seabed.haul(tile)
      expect all_tiles.all(at => seabed.heights[at] == expected[at])
    }
  }
}

// Cuts down any tile that stands too steep, until none does.
fn slow_slump(grounds: Grounds, take heights: List<Int>) -> List<Int> {
  loop {
    before = copy heights
    for tile in all_tiles {
      for other in neighbors(tile) {
        heights[tile] = min(heights[tile], heights[other] + grounds[tile].material.steepest)
      }
    }

    if heights == before { return heights }
  }
}

fn Seabed.height_list(self) -> List<Int> { all_tiles.map(tile => Int(@heights[tile])) }

test "lowering and laying ground match a slow model" (
  start: Grounds?,
  edits: List<(Tile, u8, Tile, Ground?, Brush)>,
) {
  var seabed = Seabed(start else [Ground { material: :rock }; tile_count])
  for (hauled, times, pick, new_ground, brush) in edits[..min(edits.size, 8)] {
    for _ in 0..times % 11 {
      seabed.haul(hauled) catch _ { break }
    }

    // Most tiles are too deep to sink, so this is the one that was hauled, or is near it.
    near = all_tiles.filter(tile => distance(tile, hauled) <= 2)
    tile = near[pick % near.size]
    var grounds = copy seabed.grounds, heights = seabed.height_list()
    match new_ground {
      some(ground) if is_rim(tile) => {
        expect seabed.lay(tile, ground, brush: brush) fails Snag.rim_is_fixed
      }
      some(ground) => {
        reach = if brush == :wide { 1 } else { 0 }
        for at in all_tiles {
          if distance(at, tile) <= reach and not is_rim(at) { grounds[at] = ground }
        }

        seabed.lay(tile, ground, brush: brush)
      }
      none if heights[tile] == -3 => expect seabed.lower(tile) fails Snag.too_deep
      none => {
        heights[tile] -= 1
        seabed.lower(tile)
      }
    }

    expect (seabed.grounds, seabed.height_list()) == (grounds, slow_slump(grounds, heights))
  }
}

test signed {
  -3 => "−3"
  -2 => "−2"
  -1 => "−1"
  0  => "0"
  1  => "1"
  2  => "2"
  3  => "3"
  4  => "4"
  5  => "5"
  6  => "6"
}

test explain_snag {
  Snag.too_high          => "The rod can't lift it any higher."
  Snag.rim_would_surface => "That would beach the outer ring, where the boats wait."
  Snag.too_deep          => "It can't go any deeper."
  Snag.rim_is_fixed      => "The outer ring has to stay bare sand."
}
