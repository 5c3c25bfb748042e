// A sea that a player is charting, and the edits that can be made to it.
import ./boat { Boat }
import ./brush { Brush }
import ./fleet {
  Flaw, Name, default_boat, flaw_in, is_fleet, is_lawful_boat, is_lawful_fleet, most_boats,
}
import ./hex { Tile, is_rim, tile_count }
import ./seabed { Ground, Seabed, is_haul, is_lowering, is_relaying }
import ./terrain { Terrain, terrain_of }
import ./voyage { Level, Voyage }

// The tools that change the seabed.
pub type Shaping = raise | lower | ground(Terrain)

const default_title = "A New Sea"
pub const trial_casts = 20
const spare_casts = 4

pub type Draft {
  pub readonly title: Name,
  pub readonly seabed: Seabed,
  pub readonly boats: List<Boat>,
  // The author's shortest win, which is empty until there is one.
  pub readonly solution: List<Tile> = [],
}
  claim @solution.size <= 20
  claim is_lawful_ground(@seabed)
  claim is_lawful_fleet(@boats)

spec fn is_lawful_ground(seabed: Seabed) -> Bool {
  every tile: Tile {
    terrain_of(seabed.grounds[tile]) is not none
      and if is_rim(tile) {
        seabed.grounds[tile] == Ground { material: :sand, feature: :bare }
      }
  }
}

pub fn Draft.blank() -> Draft {
  claim result.boats.is_empty() and result.solution.is_empty()
  claim every tile: Tile {
    result.seabed.heights[tile] == -3 and result.seabed.grounds[tile] == Ground {}
  }

  Draft { title: default_title, seabed: Seabed([Ground {}; tile_count]), boats: [] }
}

// Returns none if no edits could have made it.
pub fn Draft.of(title: Name, seabed: Seabed, boats: [Boat], solution: [Tile]) -> Draft? {
  claim (result is not none)
    == (is_lawful_ground(seabed) and is_lawful_fleet(boats) and solution.size <= 20)
  claim if result is some(draft) { draft == Draft { title, seabed, boats, solution } }

  for tile in 0..tile_count {
    terrain = try terrain_of(seabed.grounds[tile])
    if is_rim(tile) and terrain != :sand { return none }
  }

  if not is_fleet(boats) or solution.size > trial_casts { return none }
  Draft { title, seabed, boats, solution }
}

pub fn Draft.copy_of(level: Level) -> Draft {
  claim result.seabed == level.seabed and result.boats == level.boats and result.solution.is_empty()

  Draft.of(default_title, level.seabed, level.boats, []) else panic("A level can't be charted.")
}

pub fn Draft.rename(edit self, title: Name) {
  claim self == Draft { ..old self, title }

  @title = title
}

// Only Ground uses the brush.
pub fn Draft.shape(edit self, shaping: Shaping, tile: Tile, brush: Brush = :narrow) {
  spec before = old @seabed
  claim fails == match shaping {
    :raise => before.snag(tile) is not none
    :lower => before.heights[tile] == -3
    :ground(_) => is_rim(tile)
  }

  claim if fails {
    self == old self
  } else {
    match shaping {
      :raise => is_haul(before, tile, @seabed)
      :lower => is_lowering(before, tile, @seabed)
      :ground(terrain) => is_relaying(before, tile, terrain.ground, brush, @seabed)
    }
  }

  claim @title == old @title and @boats == old @boats
  claim is_solution_current(old self, self)

  earlier = copy self
  match shaping {
    :raise => @seabed.haul(tile)
    :lower => @seabed.lower(tile)
    :ground(terrain) => @seabed.lay(tile, terrain.ground, brush: brush)
  }

  if not @is_same_puzzle(earlier) { @solution = [] }
}

pub fn Draft.crew_at(self, anchorage: Tile) -> Int? {
  @boats.find_where(boat => boat.anchorage == anchorage)
}

// The boat that's anchored at a tile, or else a new one that could be.
pub fn Draft.boat_for(self, tile: Tile) -> Boat {
  if @crew_at(tile) is some(crew) { return @boats[crew] }
  if not is_rim(tile) { fail Flaw.off_the_rim }
  if @boats.size == most_boats { fail Flaw.fleet_is_full }
  default_boat(tile, @boats)
}

// Adds a boat, in place of any that has the same anchorage. Returns false if it's refused.
pub fn Draft.put_boat(edit self, boat: Boat) -> Bool {
  spec crew = (old self).crew_at(boat.anchorage)
  claim result == (is_lawful_boat(boat) and (crew is not none or old @boats.size < 4))
  claim if not result { self == old self }
  claim if result {
    @boats
      == if crew is some(at) { (old @boats).with_item_at(at, boat) } else { old @boats + [boat] }
  }

  claim @title == old @title and @seabed == old @seabed
  claim is_solution_current(old self, self)

  if flaw_in(boat) is not none { return false }
  earlier = copy self
  if @crew_at(boat.anchorage) is some(at) {
    @boats[at] = boat
  } else {
    if @boats.size == most_boats { return false }
    @boats.push(boat)
  }

  if not @is_same_puzzle(earlier) { @solution = [] }
  true
}

pub fn Draft.remove_boat(edit self, anchorage: Tile) {
  spec crew = (old self).crew_at(anchorage)
  claim @boats == if crew is some(at) { (old @boats).without(at) } else { old @boats }
  claim @title == old @title and @seabed == old @seabed
  claim is_solution_current(old self, self)

  at = @crew_at(anchorage) else return
  _ = @boats.remove(at)
  @solution = []
}

fn Draft.is_same_puzzle(self, other: Draft) -> Bool {
  claim result == differ_only_in_names(self, other)

  if @seabed != other.seabed or @boats.size != other.boats.size { return false }
  for crew, boat in @boats {
    twin = other.boats[crew]
    if boat.anchorage != twin.anchorage or boat.needs != twin.needs { return false }
  }

  true
}

spec fn differ_only_in_names(a: Draft, b: Draft) -> Bool {
  a.seabed == b.seabed and a.boats.size == b.boats.size and every crew in 0..a.boats.size {
    a.boats[crew].anchorage == b.boats[crew].anchorage
      and a.boats[crew].needs == b.boats[crew].needs
  }
}

// Any change drops the solution, except one to the title or a name.
spec fn is_solution_current(before: Draft, after: Draft) -> Bool {
  if differ_only_in_names(after, before) {
    after.solution == before.solution
  } else {
    after.solution.is_empty()
  }
}

// A win isn't a step to undo, so one that came after a renaming has to be carried across it.
pub fn Draft.carry_solution(edit self, left: Draft) {
  claim self
    == if differ_only_in_names(old self, left) {
      Draft { ..old self, solution: left.solution }
    } else {
      old self
    }

  if @is_same_puzzle(left) { @solution = left.solution }
}

// The draft as others would play it, once it has a solution.
pub fn Draft.level(self) -> Level {
  claim result.cast_limit == @solution.size + 4 and result.solution == @solution
  claim result.seabed == @seabed and result.boats == @boats and not result.is_finale

  Level {
    title: @title,
    story: "This sea was charted by hand, and its maker found a home for every boat.",
    seabed: @seabed,
    boats: @boats,
    cast_limit: @solution.size + spare_casts,
    solution: @solution,
  }
}

pub fn Draft.trial(self) -> Level {
  claim result.cast_limit == 20 and result.seabed == @seabed and result.boats == @boats

  story = "You're trying your draft. Your shortest win will be its par."
  Level { ..@level(), story, cast_limit: trial_casts }
}

pub fn Draft.standing(self) -> Text {
  if @solution.is_empty() { return "It has no solution yet." }
  "Par is {@level().par()}, and the limit is {@level().cast_limit}."
}

pub type Obstacle = no_boat | all_settled

pub table explain_obstacle(obstacle: Obstacle) -> Str {
  :no_boat     => "It can't be tried until it has a boat."
  :all_settled => "It can't be tried, since every boat is already settled before any cast."
}

// Why the draft can't be tried, if it can't.
pub fn Draft.obstacle(self) -> Obstacle? {
  claim (result == :no_boat) == @boats.is_empty()
  claim if not @boats.is_empty() { (result is none) == (Voyage(@trial()).stage() != :won) }

  if @boats.is_empty() { return :no_boat }
  if Voyage(@trial()).stage() == :won { :all_settled } else { none }
}

// Whether every one of the casts can be made, and only the last of them wins.
pub fn is_won_by(level: Level, casts: [Tile]) -> Bool {
  spec played = Voyage.replay(level, casts)
  claim result == (casts.size > 0 and played.casts == casts and played.stage() == :won)

  voyage = Voyage.replay(level, casts)
  not casts.is_empty() and voyage.stage() == :won and voyage.casts.size == casts.size
}

// Keeps casts that win in fewer than any before them. They're replayed, since another tab may have
// changed the draft while they were being made.
pub fn Draft.offer(edit self, casts: [Tile]) {
  spec is_shortest = old @solution.is_empty() or casts.size < old @solution.size
  claim self
    == if is_shortest and is_won_by((old self).trial(), casts) {
      Draft { ..old self, solution: casts }
    } else {
      old self
    }

  if not @solution.is_empty() and casts.size >= @solution.size { return }
  if is_won_by(@trial(), casts) { @solution = casts }
}
