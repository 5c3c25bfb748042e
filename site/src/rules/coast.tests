import ./hex { distance, is_rim, middle }
import ./samples { at, three_islands }
import ./seabed { Ground, Grounds, Height }
import ./sounding { Sounding }

test "each island is measured by itself" {
  coast = three_islands()
  expect coast.islands[at(-4, 0)]
    == Island { size: 6, peak: 2, forests: 2, wrecks: 1, has_lagoon: true }
  expect coast.islands[at(2, 0)] == Island { size: 3, peak: 1 }
  expect coast.islands[at(-3, 4)] == Island { size: 1, peak: 3 }
  expect coast.islands[middle] == Island {}
}

test "the lagoon and the harbor are found, and nothing else is taken for one" {
  coast = three_islands()
  expect all_tiles.filter(tile => coast.places[tile] == :lagoon) == [at(-3, 0)]
  expect all_tiles.filter(tile => coast.places[tile] == :harbor) == [at(3, 0)]
}

test "a harbor silts up when its floor reaches the shallows" {
  var seabed = three_islands().seabed
  seabed.haul(at(3, 0))
  expect Coast(seabed).places[at(3, 0)] == :harbor
  seabed.haul(at(3, 0))
  expect Coast(seabed).places[at(3, 0)] == :sea
}

// All the tiles that are joined to `start`, and are on its side of the waterline.
fn slow_region(seabed: Seabed, start: Tile) -> List<Tile> {
  var region: List<Tile> = [start], next = 0
  while next < region.size {
    from = region[next]
    for tile in all_tiles {
      is_alike = (seabed.heights[tile] >= 1) == (seabed.heights[start] >= 1)
      if distance(from, tile) == 1 and is_alike and not region.has(tile) { region.push(tile) }
    }

    next += 1
  }

  region
}

test "islands and lagoons match a slow model" (is_dry: [Bool; tile_count], tile: Tile) {
  var soundings = [Sounding {}; tile_count]
  for each in all_tiles {
    height: Height = if is_dry[each] and not is_rim(each) { 1 } else { -3 }
    soundings[each] = Sounding { ground: Ground { material: :rock }, height }
  }

  seabed = sounding.build(soundings) else panic("snagged")
  coast = Coast(seabed)
  region = slow_region(seabed, tile)
  if seabed.is_land(tile) {
    expect coast.islands[tile].size == region.size
  } else {
    expect (coast.places[tile] == :lagoon) == not region.any(other => is_rim(other))
  }
}

// A seabed of rock, which stands steeply enough for land to have deep water beside it.
fn rocks(heights: [(Tile, Height)]) -> Coast {
  var soundings = [Sounding { ground: Ground { material: :rock } }; tile_count]
  for (tile, height) in heights { soundings[tile].height = height }
  Coast(sounding.build(soundings) else panic("snagged"))
}

test "water is a harbor with land on three, four or five sides, and a lagoon with six" {
  places = [0, 1, 2, 3, 4, 5, 6].map(
    sides => rocks(neighbors(middle)[..sides].map(tile => (tile, Height(1)))).places[middle]
  )
  expect places == [:sea, :sea, :sea, :harbor, :harbor, :harbor, :lagoon]
}

test "an island doesn't have a lagoon because another one does" {
  ring = neighbors(at(-3, 0))
  disc = neighbors(at(3, 0)) + [at(3, 0)]
  coast = rocks((ring + disc).map(tile => (tile, Height(1))))
  expect coast.islands[ring[0]] == Island { size: 6, peak: 1, has_lagoon: true }
  expect coast.islands[disc[0]] == Island { size: 7, peak: 1 }
}

test "a tile is described by its ground, its height and its water" {
  coast = three_islands()
  expect coast.describe(at(-2, -1)) == "Clay with a forest at 2, dry"
  expect coast.describe(at(-4, 0)) == "Sand with a wreck at 1, dry"
  expect coast.describe(at(3, 0)) == "Rock at −2, in a harbor"
  expect coast.describe(at(-3, 0)) == "Sand at 0, in a lagoon"
}
