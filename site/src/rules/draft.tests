import ./campaign { levels }
import ./hex { all_tiles, neighbors }
import ./samples { crab_island, raise, tiles_of }
import ./seabed { Snag }
import ./uncharted { SeaNumber, sea_count, uncharted_level }

// The tiles that are higher or lower than they were, with their new heights.
fn moved(before: Draft, after: Draft) -> List<(Int, Int)> {
  all_tiles
    .filter(tile => before.seabed.heights[tile] != after.seabed.heights[tile])
    .map(tile => (Int(tile), Int(after.seabed.heights[tile])))
}

fn moved_by(
  edit draft: Draft,
  shaping: Shaping,
  tile: Tile,
  brush: Brush = :narrow,
) -> List<(Int, Int)> {
  before = copy draft
  draft.shape(shaping, tile, brush: brush)
  moved(before, draft)
}

test "Lower sinks a tile and those that it holds up, but not those that hold it" {
  var draft = Draft.blank()
  raise(edit draft, 63, 4)
  expect draft.seabed.heights[60..64] == [-2, -1, 0, 1]
  var other = copy draft
  expect moved_by(edit other, :lower, 61) == [(61, -2), (62, -1), (63, 0)]
  expect moved_by(edit draft, :lower, 63) == [(63, 0)]
  expect draft.shape(:lower, 0) fails Snag.too_deep
  expect draft.shape(:ground(:rock), 0) fails Snag.rim_is_fixed
}

test "softer ground sinks a peak only as far as it must" {
  var draft = Draft.blank()
  draft.shape(:ground(:rock), 63)
  raise(edit draft, 63, 9)
  expect draft.seabed.heights[63] == 6
    and neighbors(63).all(tile => draft.seabed.heights[tile] == 3)
  expect draft.shape(:raise, 63) fails Snag.too_high
  expect moved_by(edit draft, :ground(:forest), 63) == [(63, 5)]
  expect draft.seabed.grounds[63] == Ground { material: :clay, feature: :forest }
  expect moved_by(edit draft, :ground(:sand), 63) == [(63, 4)]
  expect draft.seabed.grounds[63] == Ground { material: :sand, feature: :bare }
}

test "softer ground takes down the peak that stood on it" {
  var draft = Draft.blank()
  for tile in [63, 50, 51, 62, 64, 75, 76] { draft.shape(:ground(:rock), tile) }
  raise(edit draft, 63, 6)
  expect moved(Draft.blank(), draft)
    == [(50, 0), (51, 0), (62, 0), (63, 3), (64, 0), (75, 0), (76, 0)]
  expect moved_by(edit draft, :ground(:sand), 62) == [(62, -2), (63, 1)]
}

test "a wide stroke lays any kind of ground up to the outer ring, and is refused on it" {
  terrain = each(Terrain.clay, Terrain.rock, Terrain.forest, Terrain.wreck)
  var draft = Draft.blank()
  expect draft.shape(:ground(terrain), 0, brush: :wide) fails Snag.rim_is_fixed
  expect draft == Draft.blank()
  draft.shape(:ground(terrain), 8, brush: :wide)
  expect tiles_of(draft, terrain) == [8, 9, 16, 17]
  draft.shape(:ground(:sand), 10, brush: :wide)
  expect tiles_of(draft, terrain) == [8, 16, 17] and tiles_of(draft, :sand).size == 124
}

// Laid one at a time, the first tile of clay would drag the peak down while that was still sand.
test "a wide stroke doesn't sink a tile that its new ground can hold" {
  var draft = Draft.blank()
  draft.shape(:ground(:rock), 63, brush: :wide)
  draft.shape(:ground(:sand), 63)
  raise(edit draft, 63, 4)
  expect draft.seabed.heights[61..64] == [-3, 0, 1]
  expect moved_by(edit draft, :ground(:clay), 63, brush: :wide)
    == [(50, -1), (51, -1), (62, -1), (64, -1), (75, -1), (76, -1)]
}

test "a wide stroke sinks a peak that stood on its brush, and leaves the peak's ground alone" {
  var draft = Draft.blank()
  draft.shape(:ground(:rock), 63, brush: :wide)
  raise(edit draft, 63, 6)
  expect moved_by(edit draft, :ground(:sand), 61, brush: :wide) == [(62, -2), (63, 1)]
  expect tiles_of(draft, :rock) == [50, 51, 63, 64, 75, 76]
}

test "Raise and Lower ignore the brush" {
  shaping = each(Shaping.raise, Shaping.lower)
  var narrow = crab_island(), wide = crab_island()
  narrow.shape(shaping, 63)
  wide.shape(shaping, 63, brush: :wide)
  expect wide == narrow
}

test "a boat takes the place of the one at its anchorage, and a fifth is refused" {
  var draft = Draft.copy_of(levels[9])
  expect draft.boat_for(0) fails Flaw.fleet_is_full
  expect draft.boat_for(63) fails Flaw.off_the_rim
  expect not draft.put_boat(default_boat(0, []))
  second = Boat { ..draft.boats[1], needs: [:wreck] }
  expect draft.put_boat(second) and draft.boats.size == 4 and draft.boats[1] == second
  draft.remove_boat(draft.boats[0].anchorage)
  expect draft.put_boat(draft.boat_for(0))
  expect draft.boats.map(boat => Text(boat.crew))
    == ["The Bathers", "The Pilots", "The Bell Ringer", "The Netmenders"]
}

test "every level can be copied" {
  set_time_limit(5m)
  for level in levels + List.filled_by(sea_count, i => uncharted_level(SeaNumber(i + 1))) {
    expect Draft.copy_of(level).boats == level.boats
  }
}

test "a draft can't be tried without a boat that's waiting" {
  var draft = crab_island()
  expect (Draft.blank().obstacle(), draft.obstacle()) == (some(Obstacle.no_boat), none)
  raise(edit draft, 63, 2)
  expect draft.obstacle() == :all_settled
  expect draft.put_boat(Boat { crew: "A", anchorage: 0, needs: [:wreck] })
  expect draft.obstacle() is none
}

test "the solution is the shortest win, and the earliest of those" {
  var draft = crab_island()
  draft.offer(each(List<Tile>(), [63], [63, 63, 63], [0, 0, 0, 0, 63, 63]))
  expect draft.solution.is_empty()
  draft.offer([0, 63, 63])
  draft.offer([1, 63, 63])
  expect draft.solution == [0, 63, 63]
  draft.offer([63, 63])
  draft.offer([0, 1, 63, 63])
  expect (draft.solution, draft.level().cast_limit) == ([63, 63], 6)
}

test "a try has 20 casts" {
  var draft = crab_island()
  idle = List.filled_by(19, i => Tile(i % 7))
  draft.offer(idle + [63, 63])
  expect draft.solution.is_empty()
  draft.offer(idle[..18] + [63, 63])
  expect draft.level().cast_limit == 24
}

test "names and edits that change nothing keep the solution, and any other edit drops it" {
  var solved = crab_island()
  solved.offer([63, 63])
  var draft = copy solved
  draft.rename("Île aux Crabes 🦀")
  expect draft.put_boat(Boat { ..draft.boats[0], crew: "Les Crabiers" })
  draft.shape(:ground(:sand), 63)
  draft.remove_boat(0)
  expect draft.shape(:lower, 0) fails Snag.too_deep
  expect draft.solution == [63, 63]
  match each(0..6) {
    0 => draft.shape(:raise, 0)
    1 => draft.shape(:lower, 63)
    2 => draft.shape(:ground(:wreck), 8)
    3 => expect draft.put_boat(Boat { ..draft.boats[0], needs: [:beach, :room(6)] })
    4 => expect draft.put_boat(draft.boat_for(0))
    else => draft.remove_boat(123)
  }

  draft.carry_solution(solved)
  expect draft.solution.is_empty()
}
