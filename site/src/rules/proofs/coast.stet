part of coast

// Whatever tile of an island it's walked from, it's the same island.
proof fn is_same_island(seabed: Seabed, start: Tile, member: Tile) {
  require seabed.heights[start] >= 1 and walking_from(seabed, start)[member] is not none
  claim island_of(seabed, member) == island_of(seabed, start)

  walks_back(seabed, start, member, member)
  prove every tile: Tile {
    (walking_from(seabed, start)[tile] is none) == (walking_from(seabed, member)[tile] is none)
  } by {
    walks_on(seabed, start, member, tile)
    walks_on(seabed, member, start, tile)
  }

  (first, second) = (walking_from(seabed, start), walking_from(seabed, member))
  filter_same(all_tiles, other => first[other] is not none, other => second[other] is not none)
}

// One walk can be followed by another.
proof fn walks_on(seabed: Seabed, start: Tile, via: Tile, end: Tile) {
  claim if walking_from(seabed, start)[via] is not none
      and walking_from(seabed, via)[end] is not none {
    walking_from(seabed, start)[end] is not none
  }

  decreases walking_from(seabed, via)[end] else 0

  (first, second) = (walking_from(seabed, start), walking_from(seabed, via))
  far = second[end] else return
  prove every last: Tile {
    if first[via] is not none and far > 0 and second[last] == far - 1 { first[last] is not none }
  } by {
    if far > 0 and second[last] == far - 1 { walks_on(seabed, start, via, last) }
  }
}

// A walk from `start` to `via` can be retraced, so whoever reaches `via` can reach `start`.
proof fn walks_back(seabed: Seabed, start: Tile, end: Tile, via: Tile) {
  require seabed.heights[start] >= 1
  claim if walking_from(seabed, start)[via] is not none
      and walking_from(seabed, end)[via] is not none {
    walking_from(seabed, end)[start] is not none
  }

  decreases walking_from(seabed, start)[via] else 0

  (there, back) = (walking_from(seabed, start), walking_from(seabed, end))
  far = there[via] else return
  prove every last: Tile {
    if back[via] is not none and far > 0 and there[last] == far - 1 and neighbors(last).has(via) {
      back[start] is not none
    }
  } by {
    neighbors_are_one_step_apart(last, via)
    neighbors_are_one_step_apart(via, last)
    if far > 0 and there[last] == far - 1 { walks_back(seabed, start, end, last) }
  }
}
