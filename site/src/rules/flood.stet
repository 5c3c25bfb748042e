// Spreading out from a tile. A haul, an island, the open sea and a boat's course are all found this
// way, each with its own idea of which borders can be crossed.
import ./hex { Tile, neighbors, tile_count }

// For each tile, the fewest steps that lead to it, or none if it can't be reached.
pub type Steps = [Int?; tile_count]

pub fn flood(start: Tile, can_cross: fn(Tile, Tile) -> Bool) -> Steps {
  claim result[start] == 0

  // No way is missed, and none is shorter than the one that's counted.
  claim every from: Tile { has_spread(result, from, can_cross) }

  // Each count is of a real way, which can be followed back to the start.
  claim every to: Tile {
    if result[to] is some(far) and to != start {
      far > 0 and any from: Tile {
        result[from] == far - 1 and neighbors(from).has(to) and can_cross(from, to)
      }
    }
  }

  var steps: Steps = [none; tile_count]
  steps[start] = 0
  var ring = 0, is_spreading = true
  while is_spreading {
    invariant every tile: Tile {
      if steps[tile] is some(count) {
        count <= ring
          and (if count == ring { is_spreading } else { has_spread(steps, tile, can_cross) })
      }
    }

    is_spreading = spread(edit steps, ring, can_cross)
    ring += 1
  }

  steps
}

// Adds the tiles that are one step beyond `ring`, and returns whether there were any.
fn spread(edit steps: Steps, ring: Int, can_cross: fn(Tile, Tile) -> Bool) -> Bool {
  var has_grown = false
  for from in 0..tile_count {
    invariant every tile: Tile {
      steps[tile] == (old steps)[tile]
        or (has_grown and (old steps)[tile] is none and steps[tile] == ring + 1)
    }

    invariant every tile in 0..from {
      if steps[tile] == ring {
        every to in neighbors(tile) {
          if can_cross(tile, to) { steps[to] is not none }
        }
      }
    }

    if steps[from] != ring { continue }
    for to in neighbors(from) {
      if steps[to] is none and can_cross(from, to) {
        steps[to] = ring + 1
        has_grown = true
      }
    }
  }

  has_grown
}

// If `from` was reached, so was each tile that can be crossed to from it, in at most one more step.
pub spec fn has_spread(steps: Steps, from: Tile, can_cross: fn(Tile, Tile) -> Bool) -> Bool {
  near = steps[from] else return true
  every to in neighbors(from) {
    if can_cross(from, to) { steps[to] is some(far) and far <= near + 1 }
  }
}
