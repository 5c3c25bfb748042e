import ./hex { middle }
import ./need { Need }
import ./samples { at, three_islands }

fn level_with(needs: List<Need>) -> Level {
  boats: List<Boat> = [
    Boat { crew: "Easily pleased", anchorage: at(0, 6), needs },
    Boat { crew: "Climbers", anchorage: at(6, 0), needs: [:hill(4)] },
  ]
  Level {
    title: "Test",
    story: "",
    seabed: three_islands().seabed,
    boats,
    cast_limit: 6,
    solution: [middle, at(-3, 4)],
  }
}

test "a voyage is won once every boat has a home, and then takes no more casts" {
  level = level_with([])
  var voyage = Voyage.replay(level, level.solution[..1])
  expect voyage.stage() == :fishing
  voyage.cast(at(-3, 4))
  expect voyage.stage() == :won
  expect voyage.cast(middle) fails Refusal.voyage_over
}

test "casts run out at the limit, and the last one can still win" {
  level = level_with([])
  wasted: List<Tile> = [at(2, -4), at(2, -4), at(4, -4), at(4, -4)]
  expect Voyage.replay(level, wasted + level.solution).stage() == :won
  lost = Voyage.replay(level, wasted + [at(0, -4)] + level.solution)
  expect (lost.stage(), lost.casts.size, lost.casts_left()) == (:out_of_casts, 6, 0)
}

test "a boat whose harbor is spoiled puts to sea again" {
  var voyage = Voyage.replay(level_with([:harbor]), [at(3, 0)])
  expect voyage.homes[0] is not none
  voyage.cast(at(3, 0))
  expect voyage.homes[0] is none
}

test "a boat moves when a nearer shore comes up" {
  var voyage = Voyage(level_with([]))

  // The stack is just as near as the cove, but comes later in reading order.
  expect voyage.homes[0]?.shore == at(2, 1)
  for _ in 0..3 { voyage.cast(at(0, 4)) }
  expect voyage.homes[0]?.shore == at(0, 4)
}

test "stars go by how far over par a voyage was" {
  expect [1, 2, 3, 4, 5, 6].map(casts => level_with([]).stars_for(casts)) == [3, 3, 2, 2, 1, 1]
}
