import ./samples { at, three_islands }

fn boat(anchorage: Tile, needs: List<Need>) -> Boat { Boat { crew: "Testers", anchorage, needs } }

test "a boat that needs nothing takes the nearest shore" {
  coast = three_islands()
  expect boat(at(-6, 0), []).home(coast) == Landing { shore: at(-4, 0), berth: at(-5, 0) }
  expect boat(at(-3, 6), []).home(coast) == Landing { shore: at(-3, 4), berth: at(-3, 5) }
}

test "of shores that are as near, a boat takes the most northern, and then the most western" {
  // The stack is further west than the cove's two southern tiles, and all three are as near.
  expect boat(at(0, 6), []).home(three_islands())?.shore == at(2, 1)
}

test "of two berths that are as near, a boat takes the more northern, or else the more western" {
  coast = three_islands()
  expect boat(at(-4, 6), [:cliff]).home(coast) == Landing { shore: at(-3, 4), berth: at(-4, 5) }
  expect boat(at(-6, 5), [:cliff]).home(coast) == Landing { shore: at(-3, 4), berth: at(-4, 4) }
}

test "a boat sails past shores that meet only some of its needs" {
  home = boat(at(6, 0), [:hill(2), :room(2)]).home(three_islands())
  expect home == Landing { shore: at(-2, -1), berth: at(-1, -1) }
}

test "a boat goes round to the mouth of a harbor, and ties up inside" {
  expect boat(at(0, 6), [:harbor]).home(three_islands())?.berth == at(3, 0)
}

test "needs that are met on different islands don't add up" {
  sailors = boat(at(6, 0), [:harbor, :lagoon, :wreck])
  expect sailors.home(three_islands()) is none
  expect sailors.prospect(three_islands())?.shore == at(-2, -1)
}

test "of islands that all fall short, the prospect is the closest to being enough" {
  expect boat(at(6, 0), [:room(9)]).prospect(three_islands())?.shore == at(-2, -1)
}

test "a boat that has a home has no other prospect" (anchorage: Tile, need: Need) {
  coast = three_islands()
  sailors = boat(anchorage, [need])
  if sailors.home(coast) is some(home) { expect sailors.prospect(coast) == home }
}
