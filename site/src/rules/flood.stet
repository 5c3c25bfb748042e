// Spreading out from a tile. A haul, an island, the open sea and a boat's course are all found this
// way, each with its own idea of which borders can be crossed.
import ./hex { Tile, neighbors, tile_count }

// For each tile, the fewest steps that lead to it, or none if it can't be reached.
pub type Steps = [Int?; tile_count]

pub fn flood(start: Tile, can_cross: fn(Tile, Tile) -> Bool) -> Steps {
  claim terminates
  claim never panics
  claim is_flood(result, start, can_cross)

  var steps: Steps = [none; tile_count]
  steps[start] = 0
  var ring = 0, is_spreading = true
  while is_spreading {
    invariant every tile: Tile {
      if steps[tile] is some(count) {
        count <= ring
          and (if count == ring { is_spreading } else { has_spread(steps, tile, can_cross) })
      }
    }

    // A count never changes once it's set, so a way back stays one.
    invariant every tile: Tile { tile == start or has_way_back(steps, tile, can_cross) }

    // Every ring but the last takes in a tile, so there can't be more rings than tiles.
    invariant 0 <= ring and ring + unreached(steps) + Int(is_spreading) <= tile_count + 1
    decreases tile_count + 1 - ring

    is_spreading = spread(edit steps, ring, can_cross)
    ring += 1
  }

  steps
}

// Adds the tiles that are one step beyond `ring`, and returns whether there were any.
fn spread(edit steps: Steps, ring: Int, can_cross: fn(Tile, Tile) -> Bool) -> Bool {
  proved require 0 <= ring <= tile_count
  claim has_added(old steps, steps, ring, result, can_cross)
  claim unreached(steps) + Int(result) <= unreached(old steps)
  claim every tile: Tile { is_surrounded(steps, tile, ring, can_cross) }

  var has_grown = false
  for from in 0..tile_count {
    // The three claims hold for the part of the ring that's done.
    invariant has_added(old steps, steps, ring, has_grown, can_cross)
    invariant unreached(steps) + Int(has_grown) <= unreached(old steps)
    invariant every tile in 0..from { is_surrounded(steps, tile, ring, can_cross) }

    if steps[from] != ring { continue }
    for at, to in neighbors(from) {
      invariant every tile in 0..from { is_surrounded(steps, tile, ring, can_cross) }
      invariant every done in neighbors(from)[..at] {
        if can_cross(from, done) { steps[done] is not none }
      }

      if steps[to] is none and can_cross(from, to) {
        steps[to] = ring + 1
        has_grown = true
      }
    }
  }

  has_grown
}

// No way is missed, none is shorter than the one that's counted, and each count is of a real way.
pub spec fn is_flood(steps: Steps, start: Tile, can_cross: fn(Tile, Tile) -> Bool) -> Bool {
  steps[start] == 0
    and (every tile: Tile { has_spread(steps, tile, can_cross) })
    and every tile: Tile { tile == start or has_way_back(steps, tile, can_cross) }
}

// If `from` was reached, so was each tile that can be crossed to from it, in at most one more step.
pub spec fn has_spread(steps: Steps, from: Tile, can_cross: fn(Tile, Tile) -> Bool) -> Bool {
  near = steps[from] else return true
  every to in neighbors(from) {
    if can_cross(from, to) { steps[to] is some(far) and far <= near + 1 }
  }
}

// If `to` was reached, that was from a tile that's one step nearer the start.
spec fn has_way_back(steps: Steps, to: Tile, can_cross: fn(Tile, Tile) -> Bool) -> Bool {
  far = steps[to] else return true
  far > 0 and any from: Tile {
    steps[from] == far - 1 and neighbors(from).has(to) and can_cross(from, to)
  }
}

// The only tiles that have changed are new ones, which can be crossed to from `ring`.
spec fn has_added(
  before: Steps,
  after: Steps,
  ring: Int,
  has_grown: Bool,
  can_cross: fn(Tile, Tile) -> Bool,
) -> Bool {
  every to: Tile {
    if after[to] != before[to] {
      has_grown and before[to] is none and after[to] == ring + 1 and any from: Tile {
        before[from] == ring and neighbors(from).has(to) and can_cross(from, to)
      }
    }
  }
}

// If `from` is in the ring, each tile that can be crossed to from it has been reached.
spec fn is_surrounded(
  steps: Steps,
  from: Tile,
  ring: Int,
  can_cross: fn(Tile, Tile) -> Bool,
) -> Bool {
  if steps[from] != ring { return true }
  every to in neighbors(from) {
    if can_cross(from, to) { steps[to] is not none }
  }
}

spec fn unreached(steps: Steps) -> Int { steps.count(far => far is none) }
