part of hint

// A cast that ends under water leaves the land as it was. It can spoil a harbor, but can't give a
// waiting boat a home.
proof fn deep_cast_cannot_win(voyage: Voyage, tile: Tile) {
  claim if voyage.coast.seabed.heights[tile] < 0 { not wins_in_one(voyage, tile) }

  if voyage.coast.seabed.heights[tile] >= 0 { return }
  next = voyage.after(tile) else return
  deep_haul_stays_under(voyage.coast.seabed, tile, next.coast.seabed)
  prove every crew in 0..voyage.level.boats.size {
    if next.homes[crew] is not none { voyage.homes[crew] is not none }
  } by {
    had_a_home(voyage.level.boats[crew], voyage.coast, next.coast)
  }
}

spec fn rose_under_water(before: Seabed, after: Seabed) -> Bool {
  after.grounds == before.grounds and every tile: Tile {
    after.heights[tile] == before.heights[tile] or before.heights[tile] < after.heights[tile] <= 0
  }
}

// Filling the whole sea to height 0 is a lawful outcome, and a haul raises nothing further.
proof fn deep_haul_stays_under(before: Seabed, hooked: Tile, after: Seabed) {
  require is_haul(before, hooked, after) and before.heights[hooked] < 0
  claim rose_under_water(before, after)

  filled = filled_to_zero(before.heights)
  prove every tile: Tile { after.heights[tile] <= filled[tile] }
}

fn filled_to_zero(heights: Heights) -> Heights {
  claim every tile: Tile { result[tile] == max(heights[tile], 0) }

  var filled = heights
  for tile in 0..tile_count { filled[tile] = max(heights[tile], 0) }
  filled
}

proof fn had_a_home(boat: Boat, before: Coast, after: Coast) {
  require rose_under_water(before.seabed, after.seabed)
  claim if boat.home(after) is not none { boat.home(before) is not none }

  home = boat.home(after) else return
  could_be_sailed(before.seabed, after.seabed, boat.anchorage, home.berth)
  prove every need in boat.needs {
    if need.is_met(after, home) { need.is_met(before, home) }
  } by {
    was_met(need, before, after, home)
  }
}

proof fn was_met(need: Need, before: Coast, after: Coast, landing: Landing) {
  require rose_under_water(before.seabed, after.seabed) and after.seabed.is_land(landing.shore)
  claim if need.is_met(after, landing) { need.is_met(before, landing) }

  prove every start: Tile, tile: Tile {
    (sailing_from(before.seabed, start)[tile] is none)
      == (sailing_from(after.seabed, start)[tile] is none)
  } by {
    could_be_sailed(before.seabed, after.seabed, start, tile)
    could_be_sailed(after.seabed, before.seabed, start, tile)
  }

  first = walking_from(before.seabed, landing.shore)
  second = walking_from(after.seabed, landing.shore)
  prove every tile: Tile { (first[tile] is none) == (second[tile] is none) } by {
    could_be_walked(before.seabed, after.seabed, landing.shore, tile)
    could_be_walked(after.seabed, before.seabed, landing.shore, tile)
  }

  filter_same(all_tiles, other => first[other] is not none, other => second[other] is not none)
  prove island_of(before.seabed, landing.shore) == island_of(after.seabed, landing.shore)
}

// With the same land, whatever can be sailed to on one seabed can be on the other.
proof fn could_be_sailed(one: Seabed, other: Seabed, start: Tile, end: Tile) {
  require every tile: Tile { one.is_land(tile) == other.is_land(tile) }
  claim if sailing_from(other, start)[end] is not none { sailing_from(one, start)[end] is not none }

  decreases sailing_from(other, start)[end] else 0

  (first, second) = (sailing_from(one, start), sailing_from(other, start))
  far = second[end] else return
  prove every last: Tile {
    if far > 0 and second[last] == far - 1 { first[last] is not none }
  } by {
    if far > 0 and second[last] == far - 1 { could_be_sailed(one, other, start, last) }
  }
}

proof fn could_be_walked(one: Seabed, other: Seabed, start: Tile, end: Tile) {
  require every tile: Tile { one.is_land(tile) == other.is_land(tile) }
  claim if walking_from(other, start)[end] is not none { walking_from(one, start)[end] is not none }

  decreases walking_from(other, start)[end] else 0

  (first, second) = (walking_from(one, start), walking_from(other, start))
  far = second[end] else return
  prove every last: Tile {
    if far > 0 and second[last] == far - 1 { first[last] is not none }
  } by {
    if far > 0 and second[last] == far - 1 { could_be_walked(one, other, start, last) }
  }
}
