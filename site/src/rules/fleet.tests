fn needing(needs: [Need]) -> Boat { Boat { crew: "A", anchorage: 123, needs } }

test "a name has 1 to 30 characters in any script, on one line" {
  letter = each("a", "Î", "島", "🦀")
  expect is_name(letter) and is_name(letter.repeat(30)) and not is_name(letter.repeat(31))
  expect not is_name(each("", " ", "\u{3000}", "a\nb", "a\rb"))
}

test "a boat has one to three needs, of different kinds" {
  expect flaw_in(needing([])) == :need_count
  expect flaw_in(needing([:beach, :room(2), :islet(2)])) is none
  expect flaw_in(needing([:beach, :cliff, :harbor, :wreck])) == :need_count
  expect flaw_in(needing([:room(2), :beach, :room(3)])) == :repeated_need
}

test "a need's number runs from 1 to its most" {
  (kind, most) = each((NeedKind.hill, 6), (:timber, 91), (:room, 91), (:islet, 91))
  expect [0, 1, most, most + 1].map(number => flaw_in(needing([make_need(kind, number)])))
    == [some(Flaw.bad_number), none, none, some(Flaw.bad_number)]
}

test "a fleet is up to four boats, each on its own tile of the outer ring" {
  var boats = List<Boat>()
  for anchorage in [0, 6, 57, 126] { boats.push(default_boat(anchorage, boats)) }
  expect is_fleet(boats) and Set.of(boats.map(boat => boat.crew)).size == 4
  expect not is_fleet(boats + [default_boat(1, [])])
  expect not is_fleet(boats[..2] + [default_boat(each(0, 63), [])])
}

test explain_flaw {
  Flaw.off_the_rim   => "Boats wait on the outer ring."
  Flaw.fleet_is_full => "A sea has room for only four boats."
}
