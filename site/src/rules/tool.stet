// What aiming a tool at a draft shows, so that the player can see an edit before making it.
import ./brush { Brush, is_in_brush }
import ./draft { Draft, Shaping }
import ./forecast { Forecast }
import ./hex { Tile, all_tiles, is_rim }
import ./seabed { Seabed, is_relaying }

pub type Tool = shape(Shaping) | boats

// Makes the edit on a copy, so that a preview can't differ from the real thing.
pub fn Tool.preview(self, draft: Draft, hooked: Tile, brush: Brush = :narrow) -> Forecast {
  // Aiming Ground shows what the stroke does: whether it's refused, what it lays and what it sinks.
  claim if self is :shape(:ground(terrain)) {
    (result.snag is not none) == is_rim(hooked) and every real: Seabed, tile: Tile {
      if result.snag is none and is_relaying(draft.seabed, hooked, terrain.ground, brush, real) {
        result.laid.has(tile) == is_in_brush(brush, hooked, tile)
          and result.sinking.has(tile) == (real.heights[tile] < draft.seabed.heights[tile])
      }
    }
  }

  match self {
    :boats => {
      _ = draft.boat_for(hooked) catch snag { return Forecast { hooked, snag } }
      Forecast { hooked }
    }
    :shape(:raise) => Forecast(draft.seabed, hooked)
    :shape(shaping) => {
      var after = copy draft
      after.shape(shaping, hooked, brush: brush) catch snag { return Forecast { hooked, snag } }
      prove every real: Seabed, tile: Tile {
        if shaping is :ground(terrain)
            and is_relaying(draft.seabed, hooked, terrain.ground, brush, real) {
          real.grounds == after.seabed.grounds and real.heights[tile] == after.seabed.heights[tile]
        }
      }

      prove every tile: Tile { all_tiles[tile] == tile }
      sinking = all_tiles.filter(tile => after.seabed.heights[tile] < draft.seabed.heights[tile])
      Forecast {
        hooked,
        sinking,
        laid: if shaping is :ground(_) { brush.tiles(hooked) } else { [] },
      }
    }
  }
}

pub fn Tool.summary(self, draft: Draft, preview: Forecast) -> Text {
  if preview.snag is not none { return preview.summary() }
  sunk = preview.sinking.size.with_noun("tile", "tiles")
  match self {
    :shape(:raise) => preview.summary()
    :shape(:lower) => "Sinks {sunk}."
    :shape(:ground(terrain)) => {
      target = if preview.laid.size == 1 { "it" } else { "each of {preview.laid.size} tiles" }
      made = "Makes {target} {terrain.noun}"
      if preview.sinking.is_empty() { "{made}." } else { "{made}, and sinks {sunk}." }
    }
    :boats => match draft.crew_at(preview.hooked) {
      some(crew) => "Edits or removes boat {crew + 1}."
      none => "Puts a boat here."
    }
  }
}
