// The ground, and what changes it. In play that's only a haul, but charting can sink it too.
import ./brush { Brush, is_in_brush }
import ./flood { Steps, flood }
import ./hex { Tile, all_tiles, distance, is_rim, neighbors, neighbors_are_mutual, tile_count }

pub const deepest = -3
pub const highest = 6

// Heights are whole steps. The shallowest water is at 0, and the lowest land is at 1.
pub type Height = Int where deepest <= it <= highest
pub type Heights = [Height; tile_count]

// A height as it's shown everywhere, with a real minus sign.
pub fn signed(height: Int) -> Text {
  if height < 0 { "−{-height}" } else { "{height}" }
}

// `steepest` is how many steps a tile can stand above any of its neighbors.
pub table Material | label: Str | steepest: Int {
  sand             | "Sand"     | 1
  clay             | "Clay"     | 2
  rock             | "Rock"     | 3
}

// The other claims take their limits from the code, so this holds those to the rules.
pub proof fn limits_are_as_stated(seabed: Seabed, tile: Tile) {
  claim (Material.sand.steepest, Material.clay.steepest, Material.rock.steepest) == (1, 2, 3)
  claim (deepest, highest) == (-3, 6)
  claim seabed.is_land(tile) == (seabed.heights[tile] >= 1)
}

pub type Feature = bare | forest | wreck

// What a tile is made of and what stands on it, neither of which changes in play.
pub data Ground { material: Material = :sand, feature: Feature = :bare }
pub type Grounds = [Ground; tile_count]

// Why the ground can't be changed. A haul can only meet the first two.
pub type Snag = too_high | rim_would_surface | too_deep | rim_is_fixed

pub table explain_snag(snag: Snag) -> Str {
  :too_high          => "The rod can't lift it any higher."
  :rim_would_surface => "That would beach the outer ring, where the boats wait."
  :too_deep          => "It can't go any deeper."
  :rim_is_fixed      => "The outer ring has to stay bare sand."
}

pub type Seabed { pub readonly grounds: Grounds, pub readonly heights: Heights }
  claim slopes_hold(@grounds, @heights)
  // The boats that wait on the rim are never stranded, or cut off from each other.
  claim rim_is_wet(@heights)

spec fn rim_is_wet(heights: Heights) -> Bool {
  every tile: Tile {
    if is_rim(tile) { heights[tile] <= 0 }
  }
}

spec fn slopes_hold(grounds: Grounds, heights: Heights) -> Bool {
  every tile: Tile {
    every other in neighbors(tile) {
      heights[tile] - heights[other] <= grounds[tile].material.steepest
    }
  }
}

// Whether `after` is a lawful outcome of hooking a tile, however much else it raises.
spec fn is_outcome(before: Seabed, hooked: Tile, after: Heights) -> Bool {
  after[hooked] > before.heights[hooked]
    and slopes_hold(before.grounds, after)
    and every tile: Tile { after[tile] >= before.heights[tile] }
}

// A haul raises the hooked tile by a step, and only the others that are needed: there's no lawful
// outcome in which any tile is lower.
pub spec fn is_haul(before: Seabed, hooked: Tile, after: Seabed) -> Bool {
  after.grounds == before.grounds
    and after.heights[hooked] == before.heights[hooked] + 1
    and is_outcome(before, hooked, after.heights)
    and every other: Heights {
      if is_outcome(before, hooked, other) {
        every tile: Tile { after.heights[tile] <= other[tile] }
      }
    }
}

// Whether `after` is lawful on these grounds, and has no tile higher than it was.
spec fn is_sunk(before: Heights, grounds: Grounds, after: Heights) -> Bool {
  slopes_hold(grounds, after) and every tile: Tile { after[tile] <= before[tile] }
}

// Lowering sinks a tile by a step, and only the others that would stand too steep: there's no
// lawful way to sink it that leaves any tile higher.
pub spec fn is_lowering(before: Seabed, pressed: Tile, after: Seabed) -> Bool {
  after.grounds == before.grounds
    and after.heights[pressed] == before.heights[pressed] - 1
    and is_sunk(before.heights, before.grounds, after.heights)
    and every other: Heights {
      if is_sunk(before.heights, before.grounds, other)
          and other[pressed] < before.heights[pressed] {
        every tile: Tile { after.heights[tile] >= other[tile] }
      }
    }
}

// New ground goes on just the tiles in the brush, and each tile stays as high as it lawfully can.
pub spec fn is_relaying(
  before: Seabed,
  aimed: Tile,
  ground: Ground,
  brush: Brush,
  after: Seabed,
) -> Bool {
  (every tile: Tile {
    after.grounds[tile]
      == if is_in_brush(brush, aimed, tile) { ground } else { before.grounds[tile] }
  })
    and is_sunk(before.heights, after.grounds, after.heights)
    and every other: Heights {
      if is_sunk(before.heights, after.grounds, other) {
        every tile: Tile { after.heights[tile] >= other[tile] }
      }
    }
}

// A flat seabed, as deep as can be.
pub fn Seabed.new(grounds: Grounds) -> Seabed { Seabed { grounds, heights: [deepest; tile_count] } }

// Returns none if a slope is too steep, or the rim is dry.
pub fn Seabed.of(grounds: Grounds, heights: Heights) -> Seabed? {
  claim (result is not none) == (slopes_hold(grounds, heights) and rim_is_wet(heights))
  claim if result is some(seabed) { seabed.grounds == grounds and seabed.heights == heights }

  for tile in 0..tile_count {
    steepest = grounds[tile].material.steepest
    if neighbors(tile).any(other => heights[tile] - heights[other] > steepest) { return none }
    if is_rim(tile) and heights[tile] > 0 { return none }
  }

  Seabed { grounds, heights }
}

pub fn Seabed.is_land(self, tile: Tile) -> Bool { @heights[tile] > 0 }

// Whether `upper` stands as far above `lower` as it can, and so can't rise without it.
fn Seabed.is_taut(self, upper: Tile, lower: Tile) -> Bool {
  @heights[upper] - @heights[lower] == @grounds[upper].material.steepest
}

// The tiles that would rise with `hooked`, and how many others the pull goes through to reach each.
pub fn Seabed.pull(self, hooked: Tile) -> Steps {
  flood(hooked, (upper, lower) => @is_taut(upper, lower))
}

// What would stop a haul here, if anything would.
pub fn Seabed.snag(self, hooked: Tile) -> Snag? {
  claim (result == :too_high) == (@heights[hooked] == 6)

  if @heights[hooked] == highest { return :too_high }
  pulled = @pull(hooked)
  if all_tiles.any(tile => pulled[tile] is not none and is_rim(tile) and @heights[tile] == 0) {
    return :rim_would_surface
  }

  none
}

// Raises a tile by one step, with whatever has to follow it.
pub fn Seabed.haul(edit self, hooked: Tile) {
  claim fails == (old @snag(hooked) is not none)
  claim if fails { self == old self } else { is_haul(old self, hooked, self) }

  // A haul is refused only if there's no lawful way to make it and keep the rim wet.
  claim every other: Heights {
    if is_outcome(old self, hooked, other) and rim_is_wet(other) { succeeds }
  }

  // Nothing sinks, and nothing leaps by more than a step.
  claim every tile: Tile { 0 <= @heights[tile] - old @heights[tile] <= 1 }

  pulled = @pull(hooked)
  prove every other: Heights {
    every tile: Tile {
      if is_outcome(self, hooked, other) and pulled[tile] is not none {
        other[tile] > @heights[tile]
      }
    }
  } by {
    has_to_rise(self, hooked, other, tile)
  }

  if @snag(hooked) is some(snag) { fail snag }
  for tile in 0..tile_count {
    if pulled[tile] is not none { @heights[tile] += 1 }
  }
}

// A tile that's pulled hangs on a taut slope from one that's nearer the hook, and so on back to the
// hook itself. So it rises in every lawful outcome.
proof fn has_to_rise(seabed: Seabed, hooked: Tile, outcome: Heights, tile: Tile) {
  claim if is_outcome(seabed, hooked, outcome) and seabed.pull(hooked)[tile] is not none {
    outcome[tile] > seabed.heights[tile]
  }

  decreases seabed.pull(hooked)[tile] else 0

  pulled = seabed.pull(hooked)
  far = pulled[tile] else return
  prove every upper: Tile {
    if is_outcome(seabed, hooked, outcome) and far > 0 and pulled[upper] == far - 1 {
      outcome[upper] > seabed.heights[upper]
    }
  } by {
    if far > 0 and pulled[upper] == far - 1 { has_to_rise(seabed, hooked, outcome, upper) }
  }
}

// The tiles that would sink with `pressed`, since each stands as far above another as it can.
fn Seabed.slump(self, pressed: Tile) -> Steps {
  flood(pressed, (lower, upper) => @is_taut(upper, lower))
}

// Sinks a tile by one step, with whatever it was holding up.
pub fn Seabed.lower(edit self, pressed: Tile) {
  claim fails == (old @heights[pressed] == -3)
  claim if fails { self == old self } else { is_lowering(old self, pressed, self) }

  if @heights[pressed] == deepest { fail Snag.too_deep }
  slumped = @slump(pressed)
  proof neighbors_are_mutual()
  prove every other: Heights {
    every tile: Tile {
      if is_sunk(@heights, @grounds, other)
          and other[pressed] < @heights[pressed]
          and slumped[tile] is not none {
        other[tile] < @heights[tile]
      }
    }
  } by {
    has_to_sink(self, pressed, other, tile)
  }

  for tile in 0..tile_count {
    if slumped[tile] is not none { @heights[tile] -= 1 }
  }
}

// This is `has_to_rise` upside down.
proof fn has_to_sink(seabed: Seabed, pressed: Tile, outcome: Heights, tile: Tile) {
  spec is_lower =
    is_sunk(seabed.heights, seabed.grounds, outcome) and outcome[pressed] < seabed.heights[pressed]
  claim if is_lower and seabed.slump(pressed)[tile] is not none {
    outcome[tile] < seabed.heights[tile]
  }

  decreases seabed.slump(pressed)[tile] else 0

  neighbors_are_mutual()
  slumped = seabed.slump(pressed)
  far = slumped[tile] else return
  prove every lower: Tile {
    if is_lower and far > 0 and slumped[lower] == far - 1 { outcome[lower] < seabed.heights[lower] }
  } by {
    if far > 0 and slumped[lower] == far - 1 { has_to_sink(seabed, pressed, outcome, lower) }
  }
}

// Changes what the tiles in a brush are made of, after sinking them until the new ground can hold
// their heights.
pub fn Seabed.lay(edit self, aimed: Tile, ground: Ground, brush: Brush = :narrow) {
  claim fails == is_rim(aimed)
  claim if fails { self == old self } else { is_relaying(old self, aimed, ground, brush, self) }

  // A stroke never spoils the ground of the rim, or of a tile that's more than a step away.
  claim every tile: Tile {
    if is_rim(tile) or distance(aimed, tile) > 1 { @grounds[tile] == old @grounds[tile] }
  }

  if is_rim(aimed) { fail Snag.rim_is_fixed }
  laid = brush.tiles(aimed)
  steepest = ground.material.steepest
  var grounds = @grounds
  for at, tile in laid {
    invariant every any_tile: Tile {
      spec was = old @grounds[any_tile]
      grounds[any_tile] == (if laid[..at].has(any_tile) { ground } else { was })
        and @grounds[any_tile].material.steepest
          == max(was.material.steepest, grounds[any_tile].material.steepest)
    }

    grounds[tile] = ground

    // Ground that gets firmer does so first, or it could be dragged down from a height that it's
    // about to be able to hold.
    if steepest > @grounds[tile].material.steepest { @grounds[tile] = ground }
  }

  spec firmest = @grounds
  while laid.first_where(tile => @is_steeper(tile, steepest)) is some(steep) {
    invariant @grounds == firmest and is_sunk(old @heights, @grounds, @heights)
    invariant every other: Heights {
      if is_sunk(old @heights, grounds, other) {
        every tile: Tile { @heights[tile] >= other[tile] }
      }
    }

    @lower(steep)
  }

  @grounds = grounds
}

// Whether a tile stands more than so many steps above any of its neighbors.
fn Seabed.is_steeper(self, tile: Tile, steps: Int) -> Bool {
  neighbors(tile).any(side => @heights[tile] - @heights[side] > steps)
}
