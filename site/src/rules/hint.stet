// Hints, which come from the level's own solution, and from looking up to two casts ahead.
import ./boat { Boat }
import ./coast { Coast, island_of, sailing_from, walking_from }
import ./hex { Tile, all_tiles, tile_count }
import ./need { Landing, Need }
import ./seabed { Heights, Seabed, is_haul }
import ./voyage { Level, Voyage }

part proofs/hint

// After taking back `undos` casts, a cast at `tile` leads to a win.
pub data Hint { undos: Int, tile: Tile }

// A cleverer player may be able to win in three casts or more from where the hint says to go back.
pub fn hint_for(voyage: Voyage) -> Hint? {
  claim (result is none) == (voyage.stage() == :won)
  claim if result is some(hint) { leads_to_win(voyage, hint) }

  // Nobody is told to take back a cast when one or two more would win.
  claim every tile: Tile {
    if wins_in_one(voyage, tile) or wins_in_two(voyage, tile) { result?.undos == 0 }
  }

  // Nor is anybody told to take back more than they need to.
  claim if result is some(hint) {
    every fewer in 0..hint.undos { next_cast(taken_back(voyage, fewer)) is none }
  }

  // A win in two comes after the other two ways.
  claim if result is some(hint) {
    if next_cast(taken_back(voyage, hint.undos)) is some(tile) {
      hint.tile == tile
    } else {
      hint.undos == 0 and first_of_winning_pair(voyage) == hint.tile
    }
  }

  if voyage.stage() == :won { return none }
  if next_cast(voyage) is some(tile) { return Hint { undos: 0, tile } }
  if first_of_winning_pair(voyage) is some(tile) { return Hint { undos: 0, tile } }
  for undos in 1..=voyage.casts.size {
    if next_cast(taken_back(voyage, undos)) is some(tile) { return Hint { undos, tile } }
  }

  panic("The level's solution doesn't win it.")
}

fn taken_back(voyage: Voyage, undos: Int) -> Voyage {
  if undos == 0 { return voyage }
  Voyage.replay(voyage.level, voyage.casts[..voyage.casts.size - undos])
}

// A cast that wins, or else the next of the level's solution, if that can still be finished.
fn next_cast(voyage: Voyage) -> Tile? {
  claim every tile: Tile {
    if wins_in_one(voyage, tile) {
      result is some(first) and first <= tile and wins_in_one(voyage, first)
    }
  }

  claim (any tile: Tile { wins_in_one(voyage, tile) }) or result == next_of_solution(voyage)

  if winning_cast(voyage) is some(tile) { return tile }
  next_of_solution(voyage)
}

fn next_of_solution(voyage: Voyage) -> Tile? {
  claim every tile: Tile { (result == tile) == finishes_solution(voyage, tile) }

  rest = still_to_cast(voyage.level, voyage.casts)
  if Voyage.replay(voyage.level, voyage.casts + rest).stage() != :won { return none }
  rest.first() else panic("The voyage went on after it was won.")
}

// Tiles are numbered in reading order, so the first is the most northern, and then the most
// western.
fn winning_cast(voyage: Voyage) -> Tile? {
  claim if result is some(tile) { wins_in_one(voyage, tile) }
  claim every tile: Tile {
    if wins_in_one(voyage, tile) { result is some(first) and first <= tile }
  }

  if voyage.stage() != :fishing { return none }
  for tile in 0..tile_count {
    if might_win(voyage, tile) and voyage.after(tile)?.stage() == :won { return tile }
  }

  none
}

fn first_of_winning_pair(voyage: Voyage) -> Tile? {
  claim if result is some(tile) { wins_in_two(voyage, tile) }
  claim every tile: Tile {
    if wins_in_two(voyage, tile) { result is some(first) and first <= tile }
  }

  for tile in 0..tile_count {
    if voyage.after(tile) is some(next) and winning_cast(next) is not none { return tile }
  }

  none
}

// There are 16,129 pairs of casts, and settling every boat after each is too slow. So this rules
// out a cast that ends under water, and then looks only at the boats that are waiting.
fn might_win(voyage: Voyage, tile: Tile) -> Bool {
  claim if wins_in_one(voyage, tile) { result }

  proof deep_cast_cannot_win(voyage, tile)
  if voyage.coast.seabed.heights[tile] < 0 { return false }
  var seabed = copy voyage.coast.seabed
  seabed.haul(tile) catch _ { return false }
  coast = Coast(seabed)
  for crew, boat in voyage.level.boats {
    if voyage.homes[crew] is none and boat.home(coast) is none { return false }
  }

  true
}

spec fn wins_in_one(voyage: Voyage, tile: Tile) -> Bool {
  voyage.after(tile) is some(next) and next.stage() == :won
}

spec fn wins_in_two(voyage: Voyage, first: Tile) -> Bool {
  voyage.after(first) is some(next) and any second: Tile { wins_in_one(next, second) }
}

spec fn finishes_solution(voyage: Voyage, tile: Tile) -> Bool {
  rest = still_to_cast(voyage.level, voyage.casts)
  rest.first() == tile and Voyage.replay(voyage.level, voyage.casts + rest).stage() == :won
}

spec fn leads_to_win(voyage: Voyage, hint: Hint) -> Bool {
  if not 0 <= hint.undos <= voyage.casts.size { return false }
  casts = voyage.casts[..voyage.casts.size - hint.undos]
  kept = if hint.undos == 0 { voyage } else { Voyage.replay(voyage.level, casts) }
  wins_in_one(kept, hint.tile) or finishes_solution(kept, hint.tile) or wins_in_two(kept, hint.tile)
}

// The solution, without the casts that have been made already in whatever order.
fn still_to_cast(level: Level, made: [Tile]) -> List<Tile> {
  var rest = copy level.solution
  for tile in made {
    if rest.find(tile) is some(index) { _ = rest.remove(index) }
  }

  rest
}

pub fn Hint.advice(self) -> Text {
  if @undos == 0 { return "Ummock has his eye on the ringed tile." }
  "Ummock would take back {@undos.with_noun("cast", "casts")} first."
}
