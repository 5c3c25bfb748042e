import ./campaign { levels }
import ./hex { middle }

test "a hint keeps casts that do no harm, and says how many others to take back" {
  expect hint_for(Voyage(levels[0])) == Hint { undos: 0, tile: middle }
  expect hint_for(Voyage.replay(levels[0], [0, 1, 2])) == Hint { undos: 0, tile: middle }
  expect hint_for(Voyage.replay(levels[0], [0, 1, 2, 3, 4])) == Hint { undos: 2, tile: middle }
  expect hint_for(Voyage.replay(levels[0], levels[0].solution)) is none
}

test "following the hints wins, whatever was cast before" (number: u8, casts: List<Tile>) {
  set_time_limit(2m)
  level = levels[number % 10]
  var voyage = Voyage.replay(level, casts)
  while hint_for(voyage) is some(hint) {
    voyage = Voyage.replay(level, voyage.casts[..voyage.casts.size - hint.undos])
    voyage.cast(hint.tile)
  }

  expect voyage.stage() == :won
}
