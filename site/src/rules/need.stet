// What settlers ask for, both as a rule and in the words that the player reads.
import ./coast { Coast, harbor_sides, is_harbor, is_lagoon, island_of }
import ./hex { Tile, neighbors }
import ./seabed { Seabed }

const cliff_height = 2

pub type Need =
  | beach
  | cliff
  | harbor
  | lagoon
  | wreck
  | timber(forests: Int)
  | hill(height: Int)
  | room(tiles: Int)
  | islet(tiles: Int)

// A tile to build on, and the water beside it where the boat ties up.
pub data Landing { shore: Tile, berth: Tile }

pub fn Need.is_met(self, coast: Coast, landing: Landing) -> Bool {
  claim if coast.seabed.heights[landing.shore] >= 1 { result == @is_true_of(coast.seabed, landing) }

  material = coast.seabed.grounds[landing.shore].material
  height = coast.seabed.heights[landing.shore]
  island = coast.islands[landing.shore]
  match self {
    :beach => material == :sand
    :cliff => material == :rock and height >= cliff_height
    :harbor => coast.places[landing.berth] == :harbor
    :lagoon => island.has_lagoon
    :wreck => island.wrecks > 0
    :timber(forests) => island.forests >= forests
    :hill(lowest) => island.peak >= lowest
    :room(tiles) => island.size >= tiles
    :islet(tiles) => island.size <= tiles
  }
}

// What the player is told that each need means, in terms of the ground itself.
spec fn Need.is_true_of(self, seabed: Seabed, landing: Landing) -> Bool {
  (grounds, heights) = (seabed.grounds, seabed.heights)
  island = island_of(seabed, landing.shore)
  match self {
    :beach => grounds[landing.shore].material == :sand
    :cliff => grounds[landing.shore].material == :rock and heights[landing.shore] >= 2
    :harbor => is_harbor(seabed, landing.berth)
    :lagoon => any tile in island {
      any side in neighbors(tile) { is_lagoon(seabed, side) }
    }
    :wreck => any tile in island { grounds[tile].feature == :wreck }
    :timber(forests) => island.count(tile => grounds[tile].feature == :forest) >= forests
    :hill(height) => any tile in island { heights[tile] >= height }
    :room(tiles) => island.size >= tiles
    :islet(tiles) => island.size <= tiles
  }
}

// For a need that counts something, how much of it the landing's island has.
pub fn Need.tally(self, coast: Coast, landing: Landing) -> Int? {
  island = coast.islands[landing.shore]
  match self {
    :timber(_) => island.forests
    :hill(_) => island.peak
    :room(_) | :islet(_) => island.size
    else => none
  }
}

pub fn Need.title(self) -> Str {
  match self {
    :beach => "A beach"
    :cliff => "A cliff"
    :harbor => "A harbor"
    :lagoon => "A lagoon"
    :wreck => "Salvage"
    :timber(_) => "Timber"
    :hill(_) => "A hill"
    :room(_) => "Room"
    :islet(_) => "Quiet"
  }
}

pub fn Need.detail(self) -> Text {
  match self {
    :beach => "a shore of sand"
    :cliff => "a rock shore, {cliff_height} or more high"
    :harbor => "sea at −1 or deeper, with land on {harbor_sides} or more sides"
    :lagoon => "water that the island helps to cut off from the sea"
    :wreck => "a wreck on the island"
    :timber(forests) => "{forests.with_noun("forest", "forests")} on the island"
    :hill(height) => "an island that reaches height {height}"
    :room(tiles) => "an island of {tiles} tiles or more"
    :islet(tiles) => "an island of at most {tiles.with_noun("tile", "tiles")}"
  }
}
