import ./campaign { levels }
import ./hex { middle }
import ./uncharted { SeaNumber, sea_count, uncharted_level }

test "a hint keeps casts that do no harm, and says how many others to take back" {
  expect hint_for(Voyage(levels[0])) == Hint { undos: 0, tile: middle }
  expect hint_for(Voyage.replay(levels[0], [0, 1, 2])) == Hint { undos: 0, tile: middle }
  expect hint_for(Voyage.replay(levels[0], [0, 1, 2, 3, 4])) == Hint { undos: 2, tile: middle }
  expect hint_for(Voyage.replay(levels[0], levels[0].solution)) is none
}

fn hint_after(level: Level, casts: [Tile]) -> Hint? { hint_for(Voyage.replay(level, casts)) }

test "a hint rings a cast that wins, though the level's solution doesn't have it" {
  expect hint_after(levels[8], [73, 73, 73, 60, 26]) == Hint { undos: 0, tile: 27 }
  expect hint_after(uncharted_level(42), [51; 5]) == Hint { undos: 0, tile: 40 }
}

test "a hint rings the first of two casts that win, and the more western if either would do" {
  expect hint_after(levels[8], [73, 73, 73, 60]) == Hint { undos: 0, tile: 26 }
  expect hint_after(uncharted_level(42), [51; 4]) == Hint { undos: 0, tile: 51 }
  expect Voyage.replay(levels[5], [88, 88, 88, 63, 61]).stage() == :won
  expect hint_after(levels[5], [88, 88, 88]) == Hint { undos: 0, tile: 61 }
}

test "a hint takes back just enough casts for a win to fit in the limit" {
  expect hint_after(levels[8], [73, 73, 73, 60, 26, 126, 125, 124, 123, 122, 121])
    == Hint { undos: 1, tile: 27 }
  expect hint_after(levels[0], [63, 0, 1, 2, 3]) == Hint { undos: 1, tile: 63 }
  expect hint_after(levels[0], [63, 0, 1, 2]) == Hint { undos: 0, tile: 63 }
}

test "following the hints wins, whatever was cast before" (number: u8, casts: List<Tile>) {
  set_time_limit(2m)
  var voyage = Voyage.replay(levels[number % 10], casts)
  _ = follow_hints(edit voyage)
  expect voyage.stage() == :won
}

// Takes back what each hint says to, and casts where it points. Returns how many were followed.
fn follow_hints(edit voyage: Voyage) -> Int {
  var followed = 0
  while hint_for(voyage) is some(hint) {
    voyage = Voyage.replay(voyage.level, voyage.casts[..voyage.casts.size - hint.undos])
    voyage.cast(hint.tile)
    followed += 1
  }

  followed
}

test "the hints alone win every level in par" {
  set_time_limit(5m)
  number = each(0..levels.size + sea_count)
  level = levels.get(number) else uncharted_level(SeaNumber(number - levels.size + 1))
  var voyage = Voyage(level)
  expect follow_hints(edit voyage) == level.par()
  expect (voyage.stage(), voyage.casts.size) == (:won, level.par())
}

test "following the hints wins an uncharted sea, whatever was cast before" (
  sea: SeaNumber,
  casts: List<Tile>,
) {
  set_time_limit(5m)
  var voyage = Voyage.replay(uncharted_level(sea), casts)
  _ = follow_hints(edit voyage)
  expect voyage.stage() == :won
}
