import ./samples { at, three_islands }
import ./sounding

// Lists the needs that a landing meets, of some that lie on either side of each limit.
fn met_at(shore: Tile, berth: Tile) -> List<Need> {
  coast = three_islands()
  needs: List<Need> = [
    :beach, :cliff, :harbor, :lagoon, :wreck, :timber(2), :timber(3), :hill(2), :hill(3), :room(6),
    :room(7), :islet(2), :islet(3),
  ]
  needs.filter(need => need.is_met(coast, Landing { shore, berth }))
}

test "an island's needs are met all round it, but a beach only on sand" {
  expect met_at(at(-4, 1), at(-4, 2)) == [:beach, :lagoon, :wreck, :timber(2), :hill(2), :room(6)]
  expect met_at(at(-2, -1), at(-1, -1)) == [:lagoon, :wreck, :timber(2), :hill(2), :room(6)]
}

test "a harbor has to be where the boat ties up" {
  expect met_at(at(2, 0), at(3, 0)) == [:harbor, :islet(3)]
  expect met_at(at(2, 0), at(1, 0)) == [:islet(3)]
}

test "a cliff is rock that's at least two steps high" {
  expect met_at(at(-3, 4), at(-2, 4)) == [:cliff, :hill(2), :hill(3), :islet(2), :islet(3)]
  var seabed = three_islands().seabed
  seabed.haul(at(2, 0))
  expect Need.cliff.is_met(Coast(seabed), Landing { shore: at(2, 0), berth: at(1, 0) })
}

test "salvage takes one wreck or more, and one that's still under water doesn't count" {
  (row, is_met) = each(("W1 W1", true), ("W1 w0", true), ("S1 w0", false))
  coast =
    Coast(sounding.parse("{".. ".repeat(45)}{row}{" ..".repeat(44)}") else panic("unreadable"))
  expect Need.wreck.is_met(coast, Landing { shore: at(0, 0), berth: at(-1, 0) }) == is_met
}

test "a card counts what its need is about" {
  landing = Landing { shore: at(-4, 1), berth: at(-4, 2) }
  var seabed = three_islands().seabed

  // This dries the four wet tiles round the peak, of which one was the lagoon.
  seabed.haul(at(-2, -1))
  needs: List<Need> = [:timber(9), :hill(9), :room(9), :islet(1), :wreck]
  expect needs.map(need => need.tally(Coast(seabed), landing)) == [2, 3, 10, 10, none]
}

test Need.detail {
  Need.cliff     => "a rock shore, 2 or more high"
  Need.harbor    => "sea at −1 or deeper, with land on 3 or more sides"
  Need.timber(1) => "1 forest on the island"
  Need.hill(4)   => "an island that reaches height 4"
  Need.islet(2)  => "an island of at most 2 tiles"
}
