// A draft as it's written in a link or a save. Links that have been sent have to go on opening, so
// what these fields mean must never change.
import bytes { Bytes }
import json { Json }
import ./boat { Boat }
import ./draft { Draft }
import ./fleet { Name }
import ./hex { Tile, tile_count }
import ./seabed { Ground, Height, Seabed, deepest }
import ./terrain { Terrain, terrain_of }

// Nothing here can be trusted until it's unpacked. In a tile's byte, the tens are its terrain, and
// the units are how far it is above the deepest.
pub data Packed { title: Text, tiles: [u8; tile_count], boats: List<Boat>, solution: List<Tile> }
Packed is Bytes, Json

pub fn Packed.new(draft: Draft) -> Packed {
  claim result.title == draft.title and result.boats == draft.boats
  claim result.solution == draft.solution and holds(result.tiles, draft.seabed)

  var tiles = [u8(0); tile_count]
  for tile in 0..tile_count {
    terrain = terrain_of(draft.seabed.grounds[tile]) else panic("A draft has unlawful ground.")
    tiles[tile] = u8(Int(terrain) * 10 + draft.seabed.heights[tile] - deepest)
  }

  Packed { title: draft.title, tiles, boats: draft.boats, solution: draft.solution }
}

spec fn holds(tiles: [u8; tile_count], seabed: Seabed) -> Bool {
  every tile: Tile {
    Terrain.all.get(tiles[tile] / 10) is some(terrain)
      and terrain.ground == seabed.grounds[tile]
      and Int(tiles[tile] % 10) - 3 == seabed.heights[tile]
  }
}

// Returns none if it couldn't have been charted.
pub fn Packed.unpack(self) -> Draft? {
  claim every draft: Draft {
    (result == draft)
      == (@title == draft.title
        and @boats == draft.boats
        and @solution == draft.solution
        and holds(@tiles, draft.seabed))
  }

  var grounds = [Ground {}; tile_count], heights = [Height(0); tile_count]
  for tile in 0..tile_count {
    grounds[tile] = (try Terrain.all.get(@tiles[tile] / 10)).ground
    heights[tile] = deepest + Int(@tiles[tile] % 10)
  }

  Draft.of(try Name.of(@title), try Seabed.of(grounds, heights), @boats, @solution)
}
