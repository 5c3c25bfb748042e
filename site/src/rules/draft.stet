// A sea that a player is charting, and the edits that can be made to it.
import ./boat { Boat }
import ./fleet {
  Name, default_boat, flaw_in, is_fleet, is_lawful_boat, is_lawful_fleet, most_boats,
}
import ./hex { Tile, all_tiles, is_rim, tile_count }
import ./seabed { Ground, Seabed, Snag, is_haul, is_lowering, is_relaying }
import ./voyage { Level }

pub table Terrain | label: Str | noun: Str          | ground: Ground {
  sand            | "Sand"     | "sand"             | Ground { material: :sand }
  clay            | "Clay"     | "clay"             | Ground { material: :clay }
  rock            | "Rock"     | "rock"             | Ground { material: :rock }
  forest          | "Forest"   | "a forest on clay" | Ground { material: :clay, feature: :forest }
  wreck           | "Wreck"    | "a wreck on sand"  | Ground { material: :sand, feature: :wreck }
}

pub fn terrain_of(ground: Ground) -> Terrain? {
  Terrain.all.first_where(terrain => terrain.ground == ground)
}

// The tools that change the seabed.
pub type Shaping = raise | lower | ground(Terrain)

const default_title = "A New Sea"

pub type Draft {
  pub readonly title: Name,
  pub readonly seabed: Seabed,
  pub readonly boats: List<Boat>,
}
  claim is_lawful_ground(@seabed)
  claim is_lawful_fleet(@boats)

spec fn is_lawful_ground(seabed: Seabed) -> Bool {
  every tile: Tile {
    terrain_of(seabed.grounds[tile]) is not none
      and if is_rim(tile) {
        seabed.grounds[tile] == Ground { material: :sand, feature: :bare }
      }
  }
}

pub fn Draft.blank() -> Draft {
  claim result.boats.is_empty()
  claim every tile: Tile {
    result.seabed.heights[tile] == -3 and result.seabed.grounds[tile] == Ground {}
  }

  Draft { title: default_title, seabed: Seabed([Ground {}; tile_count]), boats: [] }
}

// Returns none if no edits could have made it.
pub fn Draft.of(title: Name, seabed: Seabed, boats: [Boat]) -> Draft? {
  claim (result is not none) == (is_lawful_ground(seabed) and is_lawful_fleet(boats))
  claim if result is some(draft) {
    draft.title == title and draft.seabed == seabed and draft.boats == boats
  }

  for tile in 0..tile_count {
    terrain = try terrain_of(seabed.grounds[tile])
    if is_rim(tile) and terrain != :sand { return none }
  }

  if not is_fleet(boats) { return none }
  Draft { title, seabed, boats }
}

pub fn Draft.copy_of(level: Level) -> Draft {
  claim result.seabed == level.seabed and result.boats == level.boats

  Draft.of(default_title, level.seabed, level.boats) else panic("A level can't be charted.")
}

pub fn Draft.rename(edit self, title: Name) {
  claim self == Draft { ..old self, title }

  @title = title
}

pub fn Draft.shape(edit self, shaping: Shaping, tile: Tile) {
  spec before = old @seabed
  claim fails == match shaping {
    :raise => before.snag(tile) is not none
    :lower => before.heights[tile] == -3
    :ground(_) => is_rim(tile)
  }

  claim if fails {
    self == old self
  } else {
    match shaping {
      :raise => is_haul(before, tile, @seabed)
      :lower => is_lowering(before, tile, @seabed)
      :ground(terrain) => is_relaying(before, tile, terrain.ground, @seabed)
    }
  }

  claim @title == old @title and @boats == old @boats

  match shaping {
    :raise => @seabed.haul(tile)
    :lower => @seabed.lower(tile)
    :ground(terrain) => @seabed.lay(tile, terrain.ground)
  }
}

pub fn Draft.crew_at(self, anchorage: Tile) -> Int? {
  @boats.find_where(boat => boat.anchorage == anchorage)
}

// The boat that's anchored at a tile, or else a new one that could be.
pub fn Draft.boat_for(self, tile: Tile) -> Boat {
  if @crew_at(tile) is some(crew) { return @boats[crew] }
  if not is_rim(tile) { fail Snag.off_the_rim }
  if @boats.size == most_boats { fail Snag.fleet_is_full }
  default_boat(tile, @boats)
}

// Adds a boat, in place of any that has the same anchorage. Returns false if it's refused.
pub fn Draft.put_boat(edit self, boat: Boat) -> Bool {
  spec crew = (old self).crew_at(boat.anchorage)
  claim result == (is_lawful_boat(boat) and (crew is not none or old @boats.size < 4))
  claim if not result { self == old self }
  claim if result {
    @boats
      == if crew is some(at) { (old @boats).with_item_at(at, boat) } else { old @boats + [boat] }
  }

  claim @title == old @title and @seabed == old @seabed

  if flaw_in(boat) is not none { return false }
  if @crew_at(boat.anchorage) is some(at) {
    @boats[at] = boat
  } else {
    if @boats.size == most_boats { return false }
    @boats.push(boat)
  }

  true
}

pub fn Draft.remove_boat(edit self, anchorage: Tile) {
  spec crew = (old self).crew_at(anchorage)
  claim @boats == if crew is some(at) { (old @boats).without(at) } else { old @boats }
  claim @title == old @title and @seabed == old @seabed

  at = @crew_at(anchorage) else return
  _ = @boats.remove(at)
}
