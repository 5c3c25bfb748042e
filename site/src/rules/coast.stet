// What a seabed's heights amount to: its islands, harbors and lagoons.
import ./flood { Steps, flood, is_flood }
import ./hex {
  Tile, all_tiles, distance, is_rim, neighbors, neighbors_are_one_step_apart, rim_leads_back,
  tile_count,
}
import ./seabed { Seabed, signed }

part proofs/coast

// A harbor is open sea that's deep enough for a keel, with land on at least this many sides.
pub const harbor_sides = 3

// A lagoon is water that land has cut off from the open sea.
pub type Place = land | sea | harbor | lagoon

pub data Island {
  size: Int = 0,
  peak: Int = 0,
  forests: Int = 0,
  wrecks: Int = 0,
  has_lagoon: Bool = false,
}

pub type Coast {
  pub readonly seabed: Seabed,
  pub readonly places: [Place; tile_count],
  // The island that each tile belongs to. Water has an empty one.
  pub readonly islands: [Island; tile_count],
}
  claim every tile: Tile { is_place(@seabed, tile, @places[tile]) }
  claim every tile: Tile { is_measured(@seabed, tile, @islands[tile]) }

// The first tile is on the rim, which is always open sea.
const offing: Tile = 0

pub fn Coast.new(seabed: Seabed) -> Coast {
  claim result.seabed == seabed

  open_sea = sailing_from(seabed, offing)
  var places = [Place.land; tile_count]
  for tile in 0..tile_count {
    invariant every done in 0..tile { is_place(seabed, done, places[done]) }

    places[tile] = place_of(seabed, open_sea, tile)
  }

  var islands = [Island {}; tile_count]
  for tile in 0..tile_count {
    invariant every done in 0..tile { is_measured(seabed, done, islands[done]) }
    invariant every other: Tile {
      islands[other] == Island {} or is_measured(seabed, other, islands[other])
    }

    if not seabed.is_land(tile) or islands[tile].size > 0 { continue }
    walking = walking_from(seabed, tile)
    members = all_tiles.filter(other => walking[other] is not none)
    prove all_tiles[tile] == tile
    prove members == island_of(seabed, tile) and members.has(tile)
    island = measure(seabed, places, members)
    prove is_measured(seabed, tile, island)
    prove every member in members { is_measured(seabed, member, island) } by {
      is_same_island(seabed, tile, member)
    }

    spec before = islands
    for at, member in members {
      invariant every other: Tile {
        islands[other] == if members[..at].has(other) { island } else { before[other] }
      }

      islands[member] = island
    }
  }

  Coast { seabed, places, islands }
}

pub fn Coast.describe(self, tile: Tile) -> Text {
  ground = @seabed.grounds[tile]
  feature = match ground.feature {
    :bare => ""
    :forest => " with a forest"
    :wreck => " with a wreck"
  }

  place = match @places[tile] {
    :land => "dry"
    :sea => "under the sea"
    :harbor => "in a harbor"
    :lagoon => "in a lagoon"
  }

  "{ground.material.label}{feature} at {signed(@seabed.heights[tile])}, {place}"
}

// How many tiles a boat has to sail to reach each other one.
pub fn sailing_from(seabed: Seabed, start: Tile) -> Steps {
  claim is_flood(result, start, (_, to) => seabed.heights[to] <= 0)
  claim every tile: Tile {
    if result[tile] is not none and tile != start { seabed.heights[tile] <= 0 }
  }

  flood(start, (_, to) => not seabed.is_land(to))
}

// How many tiles it is to each other one, over dry land.
pub fn walking_from(seabed: Seabed, start: Tile) -> Steps {
  claim is_flood(result, start, (_, to) => seabed.heights[to] >= 1)

  flood(start, (_, to) => seabed.is_land(to))
}

fn place_of(seabed: Seabed, open_sea: Steps, tile: Tile) -> Place {
  if seabed.is_land(tile) { return :land }
  if open_sea[tile] is none { return :lagoon }
  is_sheltered = neighbors(tile).count(other => seabed.is_land(other)) >= harbor_sides
  if is_sheltered and seabed.heights[tile] < 0 { :harbor } else { :sea }
}

fn measure(seabed: Seabed, places: [Place; tile_count], members: [Tile]) -> Island {
  proved require members.size > 0
    and every tile: Tile { (places[tile] == :lagoon) == is_lagoon(seabed, tile) }
  claim is_measure_of(seabed, members, result)

  Island {
    size: members.size,
    peak: members.map(tile => seabed.heights[tile]).max() else panic("An island has no tiles."),
    forests: members.count(tile => seabed.grounds[tile].feature == :forest),
    wrecks: members.count(tile => seabed.grounds[tile].feature == :wreck),
    has_lagoon: members.any(tile => neighbors(tile).any(other => places[other] == :lagoon)),
  }
}

// The rest is what the claims mean. It reads the heights, and has its own numbers, so that a slip
// in the survey can't change it too.

spec fn is_place(seabed: Seabed, tile: Tile, place: Place) -> Bool {
  height = seabed.heights[tile]
  match place {
    :land => height >= 1
    :lagoon => is_lagoon(seabed, tile)
    :harbor => is_harbor(seabed, tile)
    :sea => is_open_sea(seabed, tile) and not is_harbor(seabed, tile)
  }
}

spec fn is_open_sea(seabed: Seabed, tile: Tile) -> Bool {
  seabed.heights[tile] <= 0 and sailing_from(seabed, offing)[tile] is not none
}

pub spec fn is_lagoon(seabed: Seabed, tile: Tile) -> Bool {
  seabed.heights[tile] <= 0 and not is_open_sea(seabed, tile)
}

pub spec fn is_harbor(seabed: Seabed, tile: Tile) -> Bool {
  is_open_sea(seabed, tile)
    and seabed.heights[tile] <= -1
    and neighbors(tile).count(side => seabed.heights[side] >= 1) >= 3
}

spec fn is_measured(seabed: Seabed, tile: Tile, island: Island) -> Bool {
  if seabed.heights[tile] <= 0 { return island == Island {} }
  is_measure_of(seabed, island_of(seabed, tile), island)
}

spec fn is_measure_of(seabed: Seabed, members: [Tile], island: Island) -> Bool {
  opaque

  island.size == members.size
    and (every member in members { seabed.heights[member] <= island.peak })
    and (any member in members { seabed.heights[member] == island.peak })
    and island.forests == members.count(member => seabed.grounds[member].feature == :forest)
    and island.wrecks == members.count(member => seabed.grounds[member].feature == :wreck)
    and island.has_lagoon == any member in members {
      any side in neighbors(member) { is_lagoon(seabed, side) }
    }
}

// The tiles that can be walked to from one that's dry.
pub spec fn island_of(seabed: Seabed, tile: Tile) -> [Tile] {
  walking = walking_from(seabed, tile)
  all_tiles.filter(other => walking[other] is not none)
}

// The boats wait on the rim, so none of it may be taken for a lagoon.
pub proof fn rim_is_open_sea(seabed: Seabed, tile: Tile) {
  claim if is_rim(tile) { is_open_sea(seabed, tile) }

  decreases tile

  rim_leads_back(tile)
  prove every earlier in 0..tile {
    if is_rim(earlier) { is_open_sea(seabed, earlier) }
  } by {
    rim_is_open_sea(seabed, earlier)
  }
}
