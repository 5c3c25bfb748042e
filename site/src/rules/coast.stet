// What a seabed's heights amount to: its islands, harbors and lagoons.
import ./flood { Steps, flood }
import ./hex { Tile, all_tiles, neighbors, tile_count }
import ./seabed { Seabed }

// A harbor is open sea that's deep enough for a keel, with land on at least this many sides.
pub const harbor_sides = 3

// A lagoon is water that land has cut off from the open sea.
pub type Place = land | sea | harbor | lagoon

pub data Island {
  size: Int = 0,
  peak: Int = 0,
  forests: Int = 0,
  wrecks: Int = 0,
  has_lagoon: Bool = false,
}

pub type Coast {
  pub readonly seabed: Seabed,
  pub readonly places: [Place; tile_count],
  // The island that each tile belongs to. Water has an empty one.
  pub readonly islands: [Island; tile_count],
}

// The first tile is on the rim, which is always open sea.
const offing: Tile = 0

pub fn Coast.new(seabed: Seabed) -> Coast {
  claim result.seabed == seabed

  open_sea = sailing_from(seabed, offing)
  var places = [Place.land; tile_count]
  for tile in all_tiles { places[tile] = place_of(seabed, open_sea, tile) }

  var islands = [Island {}; tile_count]
  for tile in all_tiles {
    if not seabed.is_land(tile) or islands[tile].size > 0 { continue }
    walking = flood(tile, (_, to) => seabed.is_land(to))
    members = all_tiles.filter(other => walking[other] is not none)
    island = measure(seabed, places, members)
    for member in members { islands[member] = island }
  }

  Coast { seabed, places, islands }
}

// How many tiles a boat has to sail to reach each other one.
pub fn sailing_from(seabed: Seabed, start: Tile) -> Steps {
  claim every tile: Tile {
    if result[tile] is not none and tile != start { seabed.heights[tile] <= 0 }
  }

  flood(start, (_, to) => not seabed.is_land(to))
}

fn place_of(seabed: Seabed, open_sea: Steps, tile: Tile) -> Place {
  if seabed.is_land(tile) { return :land }
  if open_sea[tile] is none { return :lagoon }
  is_sheltered = neighbors(tile).count(other => seabed.is_land(other)) >= harbor_sides
  if is_sheltered and seabed.heights[tile] < 0 { :harbor } else { :sea }
}

fn measure(seabed: Seabed, places: [Place; tile_count], members: [Tile]) -> Island {
  Island {
    size: members.size,
    peak: members.map(tile => seabed.heights[tile]).max() else 0,
    forests: members.count(tile => seabed.grounds[tile].feature == :forest),
    wrecks: members.count(tile => seabed.grounds[tile].feature == :wreck),
    has_lagoon: members.any(tile => neighbors(tile).any(other => places[other] == :lagoon)),
  }
}
