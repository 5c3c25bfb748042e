// Charting's tools, and what aiming one shows, so that the player can see an edit before making it.
import ./brush { Brush, is_in_brush }
import ./draft { Draft, Shaping }
import ./forecast { Forecast }
import ./hex { Tile, all_tiles, is_rim }
import ./preview { Effect, Preview }
import ./seabed { Seabed, is_relaying }

pub type Tool = shape(Shaping) | boats

// Makes the edit on a copy, so that a preview can't differ from the real thing.
pub fn Tool.preview(self, draft: Draft, aimed: Tile, brush: Brush = :narrow) -> Preview {
  // Aiming Ground shows what the stroke does: whether it's refused, what it lays and what it sinks.
  claim if self is :shape(:ground(terrain)) {
    result.is_refused() == is_rim(aimed) and every real: Seabed, tile: Tile {
      if not result.is_refused() and is_relaying(draft.seabed, aimed, terrain.ground, brush, real) {
        result.laid().has(tile) == is_in_brush(brush, aimed, tile)
          and result.sinking().has(tile) == (real.heights[tile] < draft.seabed.heights[tile])
      }
    }
  }

  match self {
    :boats => Preview { aimed, effect: boat_effect(draft, aimed) }
    :shape(:raise) => Preview.of_haul(Forecast(draft.seabed, aimed))
    :shape(shaping) => {
      var after = copy draft
      after.shape(shaping, aimed, brush: brush) catch snag {
        return Preview { aimed, effect: :ground_refused(snag) }
      }

      prove every real: Seabed, tile: Tile {
        if shaping is :ground(terrain)
            and is_relaying(draft.seabed, aimed, terrain.ground, brush, real) {
          real.grounds == after.seabed.grounds and real.heights[tile] == after.seabed.heights[tile]
        }
      }

      prove every tile: Tile { all_tiles[tile] == tile }
      sinking = all_tiles.filter(tile => after.seabed.heights[tile] < draft.seabed.heights[tile])
      :ground(terrain) = shaping else return Preview { aimed, effect: :lower(sinking) }
      Preview { aimed, effect: :lay(terrain, brush.tiles(aimed), sinking) }
    }
  }
}

fn boat_effect(draft: Draft, aimed: Tile) -> Effect {
  _ = draft.boat_for(aimed) catch flaw { return :boat_refused(flaw) }
  if draft.crew_at(aimed) is some(crew) { :edit_boat(crew) } else { :put_boat }
}
