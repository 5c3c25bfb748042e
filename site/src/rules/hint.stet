// Hints, which come from the level's own solution.
import ./hex { Tile }
import ./voyage { Level, Voyage }

// After taking back `undos` casts, a cast at `tile` leads to a win.
pub data Hint { undos: Int, tile: Tile }

// Keeps as many of the player's casts as the solution can still be finished from. A cleverer player
// may be able to win from where the hint says to go back.
pub fn hint_for(voyage: Voyage) -> Hint? {
  claim (result is none) == (voyage.stage() == :won)
  claim if result is some(hint) { leads_to_win(voyage, hint) }

  // Nobody is told to take back a cast when one or two more would win.
  claim every tile: Tile {
    if wins_in_one(voyage, tile) or wins_in_two(voyage, tile) { result?.undos == 0 }
  }

  if voyage.stage() == :won { return none }
  for undos in 0..=voyage.casts.size {
    kept = voyage.casts[..voyage.casts.size - undos]
    rest = still_to_cast(voyage.level, kept)
    if Voyage.replay(voyage.level, kept + rest).stage() == :won {
      return Hint { undos, tile: rest.first() else panic("The voyage went on after it was won.") }
    }
  }

  panic("The level's solution doesn't win it.")
}

spec fn wins_in_one(voyage: Voyage, tile: Tile) -> Bool {
  voyage.after(tile) is some(next) and next.stage() == :won
}

spec fn wins_in_two(voyage: Voyage, first: Tile) -> Bool {
  voyage.after(first) is some(next) and any second: Tile { wins_in_one(next, second) }
}

spec fn leads_to_win(voyage: Voyage, hint: Hint) -> Bool {
  if not 0 <= hint.undos <= voyage.casts.size { return false }
  kept = voyage.casts[..voyage.casts.size - hint.undos]
  rest = still_to_cast(voyage.level, kept)
  rest.first() == hint.tile and Voyage.replay(voyage.level, kept + rest).stage() == :won
}

// The solution, without the casts that have been made already in whatever order.
fn still_to_cast(level: Level, made: [Tile]) -> List<Tile> {
  var rest = copy level.solution
  for tile in made {
    if rest.find(tile) is some(index) { _ = rest.remove(index) }
  }

  rest
}

pub fn Hint.advice(self) -> Text {
  if @undos == 0 { return "Ummock has his eye on the ringed tile." }
  "Ummock would take back {@undos.with_noun("cast", "casts")} first."
}
