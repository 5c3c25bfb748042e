// What a cast would do, so that the player can see it before spending one.
import ./hex { Tile, all_tiles }
import ./seabed { Seabed, Snag, explain_snag, is_haul }

pub data Forecast {
  hooked: Tile,
  snag: Snag? = none,
  rising: List<Tile> = [],
  // Those of the rising tiles that would come out of the water.
  surfacing: List<Tile> = [],
}

// Makes the haul on a copy, so that a forecast can't differ from the real thing.
pub fn Forecast.new(seabed: Seabed, hooked: Tile) -> Forecast {
  claim result.hooked == hooked and result.snag == seabed.snag(hooked)
  claim if result.snag is not none { result.rising.is_empty() and result.surfacing.is_empty() }
  claim every real: Seabed, tile: Tile {
    if result.snag is none and is_haul(seabed, hooked, real) {
      result.rising.has(tile) == (real.heights[tile] > seabed.heights[tile])
        and result.surfacing.has(tile) == (seabed.heights[tile] <= 0 and real.heights[tile] >= 1)
    }
  }

  var after = copy seabed
  after.haul(hooked) catch snag { return Forecast { hooked, snag } }
  prove every real: Seabed, tile: Tile {
    if is_haul(seabed, hooked, real) { real.heights[tile] == after.heights[tile] }
  }

  prove every tile: Tile { all_tiles[tile] == tile }
  rising = all_tiles.filter(tile => after.heights[tile] > seabed.heights[tile])
  Forecast {
    hooked,
    rising,
    surfacing: rising.filter(tile => after.is_land(tile) and not seabed.is_land(tile)),
  }
}

pub fn Forecast.summary(self) -> Text {
  if @snag is some(snag) { return explain_snag(snag) }
  lifted = "Lifts {@rising.size.with_noun("tile", "tiles")}"
  if @surfacing.is_empty() { "{lifted}." } else { "{lifted}, {@surfacing.size} out of the water." }
}
