// One attempt at a level: the casts that have been made, and what has come of them.
import ./boat { Boat }
import ./coast { Coast, walking_from }
import ./hex { Tile, all_tiles }
import ./need { Landing }
import ./seabed { Seabed, Snag, is_haul }

pub data Level {
  title: Text,
  story: Text,
  seabed: Seabed,
  boats: List<Boat>,
  cast_limit: Size,
  // The shortest way to win that's known, which sets par.
  solution: List<Tile>,
  // In the finale, the first boat is the giant's own.
  is_finale: Bool = false,
}

pub fn Level.par(self) -> Int { @solution.size }

pub fn Level.stars_for(self, casts: Int) -> Int {
  spec over_par = casts - @solution.size
  claim (result == 3) == (over_par <= 0)
  claim (result == 2) == (1 <= over_par <= 2)
  claim (result == 1) == (over_par >= 3)

  if casts <= @par() { 3 } else if casts <= @par() + 2 { 2 } else { 1 }
}

pub type Stage = fishing | won | out_of_casts

pub type Refusal = voyage_over | snagged(Snag)

pub type Voyage {
  pub readonly level: Level,
  pub readonly casts: List<Tile>,
  pub readonly coast: Coast,
  // Where each of the level's boats has settled, if it has.
  pub readonly homes: List<Landing?>,
}
  claim @casts.size <= @level.cast_limit
  claim every boat in @level.boats { boat.home(@coast) returns _ }
  claim @homes == @level.boats.map(boat => boat.home(@coast))
  // A save holds only the casts, so they have to account for the ground.
  claim is_hauled_by(@level.seabed, @casts, @coast.seabed)

// Whether hauling these tiles in order turns one seabed into the other.
spec fn is_hauled_by(start: Seabed, casts: [Tile], end: Seabed) -> Bool {
  decreases casts.size

  last = casts.last() else return end == start
  any before: Seabed {
    is_hauled_by(start, casts[..casts.size - 1], before) and is_haul(before, last, end)
  }
}

pub fn Voyage.new(level: Level) -> Voyage {
  claim result.casts.is_empty() and result.coast.seabed == level.seabed
  claim result.level == level

  coast = Coast(level.seabed)
  Voyage { level, casts: [], coast, homes: level.boats.map(boat => boat.home(coast)) }
}

// Makes the casts in order, and stops at the first one that's refused.
pub fn Voyage.replay(level: Level, casts: [Tile]) -> Voyage {
  claim result.level == level
  claim result.casts.size <= casts.size and result.casts == casts[..result.casts.size]
  claim if casts.get(result.casts.size) is some(next) {
    result.stage() != :fishing or result.coast.seabed.snag(next) is not none
  }

  var voyage = Voyage(level)
  for made, tile in casts {
    invariant voyage.level == level and voyage.casts == casts[..made]

    voyage.cast(tile) catch _ { break }
  }

  voyage
}

pub fn Voyage.casts_left(self) -> Int { @level.cast_limit - @casts.size }

pub fn Voyage.waiting(self) -> Int { @homes.count(home => home is none) }

pub fn Voyage.prospects(self) -> List<Landing?> {
  claim result.size == @level.boats.size
  claim every crew in 0..result.size {
    // A house is drawn on its crew's prospect, so that has to be the home once there is one.
    if @homes[crew] is some(home) {
      result[crew] == home
    } else {
      result[crew] == @level.boats[crew].prospect(@coast)
    }
  }

  List.filled_by(@homes.size, i => if @homes[i] is none {
    @level.boats[i].prospect(@coast)
  } else {
    @homes[i]
  })
}

pub fn Voyage.stage(self) -> Stage {
  spec is_everyone_home = every crew in 0..@level.boats.size { @homes[crew] is not none }
  claim (result == :won) == is_everyone_home
  claim (result == :out_of_casts) == (not is_everyone_home and @casts.size == @level.cast_limit)

  if @homes.all(home => home is not none) { return :won }
  if @casts_left() == 0 { :out_of_casts } else { :fishing }
}

// The top of the giant's own island, once he has won it.
pub fn Voyage.giants_seat(self) -> Tile? {
  if not @level.is_finale or @stage() != :won { return none }
  home = try try @homes.first()
  walking = walking_from(@coast.seabed, home.shore)
  all_tiles.filter(tile => walking[tile] is not none).max_by(tile => @coast.seabed.heights[tile])
}

pub fn Voyage.cast(edit self, tile: Tile) {
  spec before = old @coast.seabed
  claim succeeds == (old @stage() == :fishing and before.snag(tile) is none)

  // A cast that's refused costs nothing, and one that's made is counted once.
  claim if fails { identical(self, old self) } else { @casts == old @casts + [tile] }
  claim if succeeds { is_haul(before, tile, @coast.seabed) }
  claim @level == old @level

  if @stage() != :fishing { fail Refusal.voyage_over }
  var seabed = copy @coast.seabed
  seabed.haul(tile) catch snag { fail Refusal.snagged(snag) }
  coast = Coast(seabed)
  @homes = @level.boats.map(boat => boat.home(coast))
  @coast = coast
  @casts.push(tile)
}

// The voyage as one more cast would leave it, or none if that cast would be refused.
pub fn Voyage.after(self, tile: Tile) -> Voyage? {
  claim (result is none) == (@stage() != :fishing or @coast.seabed.snag(tile) is not none)
  claim if result is some(next) {
    next.level == @level
      and next.casts == @casts + [tile]
      and is_haul(@coast.seabed, tile, next.coast.seabed)
  }

  var next = self
  next.cast(tile) catch _ { return none }
  next
}
