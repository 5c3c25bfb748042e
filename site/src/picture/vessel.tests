import ../rules/hex { all_tiles }
import ../rules/samples { at, three_islands }

const harbor = Landing { shore: at(2, 0), berth: at(3, 0) }

test "a boat sails round the land to its berth, and only then builds" {
  coast = three_islands()
  var vessel = Vessel(at(0, 6))
  for _ in 0..300 {
    vessel.advance(0.02, coast, harbor)
    expect all_tiles.min_by(tile => center(tile).distance(vessel.position).to_int_clamped(0, 9999))
        is some(under)
      and not coast.seabed.is_land(under)
    expect vessel.built == 0.0 or vessel.position == center(harbor.berth)
  }

  expect vessel.built == 1.0
}

test "a boat that loses its home takes down its house and goes back" {
  var vessel = Vessel(at(0, 6))
  vessel.advance(60.0, three_islands(), harbor)
  vessel.advance(60.0, three_islands(), none)
  expect (vessel.position, vessel.built) == (center(at(0, 6)), 0.0)
}

test "a boat that's shut in turns up at its anchorage" {
  var vessel = Vessel(at(0, 6)), seabed = three_islands().seabed
  vessel.advance(60.0, Coast(seabed), harbor)
  for tile in [at(3, -1), at(4, -1), at(4, 0)] {
    while not seabed.is_land(tile) { seabed.haul(tile) }
  }

  vessel.advance(0.01, Coast(seabed), none)
  expect vessel.position == center(at(0, 6))
}
