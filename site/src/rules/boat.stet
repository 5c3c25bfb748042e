// Where a boat settles. That depends on nothing but the coast as it stands, so a boat moves if a
// nearer shore turns up, and puts to sea again if its own is spoiled.
import ./coast { Coast, sailing_from }
import ./flood { Steps }
import ./hex { Tile, hex_of, neighbors, tile_count, tiles_are_in_reading_order }
import ./need { Landing, Need }

pub data Boat { crew: Text, anchorage: Tile, needs: List<Need> }

// The nearest landing that meets all the boat's needs, by the tiles that it has to sail from its
// anchorage. Of several that are as near, it takes the first shore in reading order, and then the
// first berth.
pub fn Boat.home(self, coast: Coast) -> Landing? {
  spec sailing = sailing_from(coast.seabed, @anchorage)
  claim if result is some(home) { @can_settle(coast, sailing, home.shore, home.berth) }
  claim every shore: Tile, berth: Tile {
    if @can_settle(coast, sailing, shore, berth) {
      result is some(home) and (sailing[home.berth] else 0) <= (sailing[berth] else 0)
    }
  }

  // A tie goes to the most northern shore and then the most western, and so does one between
  // berths.
  claim every shore: Tile, berth: Tile {
    if @can_settle(coast, sailing, shore, berth)
        and result is some(home)
        and sailing[home.berth] == sailing[berth] {
      if shore == home.shore {
        berth == home.berth or is_further_north_or_west(home.berth, berth)
      } else {
        is_further_north_or_west(home.shore, shore)
      }
    }
  }

  // Nobody builds under water, and no boat that waits afloat is sent onto dry land.
  claim if result is some(home) and coast.seabed.heights[@anchorage] <= 0 {
    coast.seabed.heights[home.shore] >= 1 and coast.seabed.heights[home.berth] <= 0
  }

  prove every a: Tile, b: Tile { is_further_north_or_west(a, b) == (a < b) } by {
    tiles_are_in_reading_order(a, b)
  }

  steps = sailing_from(coast.seabed, @anchorage)
  landings(coast, steps)
    .filter(landing => @needs.all(need => need.is_met(coast, landing)))
    .min_by(landing => (steps[landing.berth] else 0, landing.shore, landing.berth))
}

spec fn is_further_north_or_west(a: Tile, b: Tile) -> Bool {
  opaque

  hex_of(a).r < hex_of(b).r or (hex_of(a).r == hex_of(b).r and hex_of(a).q < hex_of(b).q)
}

spec fn Boat.can_settle(self, coast: Coast, sailing: Steps, shore: Tile, berth: Tile) -> Bool {
  is_landing(coast, sailing, shore, berth)
    and every need in @needs { need.is_met(coast, Landing { shore, berth }) }
}

spec fn is_landing(coast: Coast, sailing: Steps, shore: Tile, berth: Tile) -> Bool {
  coast.seabed.is_land(shore) and neighbors(shore).has(berth) and sailing[berth] is not none
}

// Every shore that can be sailed to, once for each side that a boat could tie up at.
fn landings(coast: Coast, sailing: Steps) -> List<Landing> {
  claim every landing in result { is_landing(coast, sailing, landing.shore, landing.berth) }
  claim every shore: Tile, berth: Tile {
    if is_landing(coast, sailing, shore, berth) { result.has(Landing { shore, berth }) }
  }

  var found = List<Landing>()
  for shore in 0..tile_count {
    invariant every done in 0..shore {
      every berth: Tile {
        if is_landing(coast, sailing, done, berth) { found.has(Landing { shore: done, berth }) }
      }
    }

    if not coast.seabed.is_land(shore) { continue }
    berths = neighbors(shore).filter(berth => sailing[berth] is not none)
    found.append(berths.map(berth => Landing { shore, berth }))
  }

  found
}

// The landing that comes closest to suiting the boat, to show the player what's still missing.
pub fn Boat.prospect(self, coast: Coast) -> Landing? {
  spec sailing = sailing_from(coast.seabed, @anchorage)
  claim if result is some(best) { is_landing(coast, sailing, best.shore, best.berth) }
  claim every shore: Tile, berth: Tile {
    if is_landing(coast, sailing, shore, berth) {
      result is some(best) and @unticked(coast, best) <= @unticked(coast, Landing { shore, berth })
    }
  }

  steps = sailing_from(coast.seabed, @anchorage)
  landings(coast, steps).min_by(landing => {
    (@unticked(coast, landing), @total_shortfall(coast, landing), steps[landing.berth] else 0)
  })
}

fn Boat.unticked(self, coast: Coast, landing: Landing) -> Int {
  claim result == @needs.size - @needs.count(need => need.is_met(coast, landing))

  @needs.count(need => not need.is_met(coast, landing))
}

fn Boat.total_shortfall(self, coast: Coast, landing: Landing) -> Int {
  @needs
    .filter(need => not need.is_met(coast, landing))
    .sum(need => shortfall(need, coast, landing))
}

fn shortfall(need: Need, coast: Coast, landing: Landing) -> Int {
  match (need, need.tally(coast, landing)) {
    (:timber(wanted) | :hill(wanted) | :room(wanted) | :islet(wanted), some(found)) =>
      (wanted - found).abs()
    else => 1
  }
}
