import ./samples { at, three_islands }

// Lists the needs that a landing meets, of some that lie on either side of each limit.
fn met_at(shore: Tile, berth: Tile) -> List<Need> {
  coast = three_islands()
  needs: List<Need> = [
    :beach, :cliff, :harbor, :lagoon, :wreck, :timber(2), :timber(3), :hill(2), :hill(3), :room(6),
    :room(7), :islet(2), :islet(3),
  ]
  needs.filter(need => need.is_met(coast, Landing { shore, berth }))
}

test "an island's needs are met all round it, but a beach only on sand" {
  expect met_at(at(-4, 1), at(-4, 2)) == [:beach, :lagoon, :wreck, :timber(2), :hill(2), :room(6)]
  expect met_at(at(-2, -1), at(-1, -1)) == [:lagoon, :wreck, :timber(2), :hill(2), :room(6)]
}

test "a harbor has to be where the boat ties up" {
  expect met_at(at(2, 0), at(3, 0)) == [:harbor, :islet(3)]
  expect met_at(at(2, 0), at(1, 0)) == [:islet(3)]
}

test "a cliff is rock that's at least two steps high" {
  expect met_at(at(-3, 4), at(-2, 4)) == [:cliff, :hill(2), :hill(3), :islet(2), :islet(3)]
  var seabed = three_islands().seabed
  seabed.haul(at(2, 0))
  expect Need.cliff.is_met(Coast(seabed), Landing { shore: at(2, 0), berth: at(1, 0) })
}
