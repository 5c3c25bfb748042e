import ./campaign { levels }
import ./draft { Draft, Shaping }
import ./hex { all_tiles, middle }
import ./own_sea { OwnSea }
import ./uncharted { SeaNumber, sea_count, uncharted_level }

test "a hint keeps casts that do no harm, and says how many others to take back" {
  expect hint_for(Voyage(levels[0])) == Hint { undos: 0, tile: middle }
  expect hint_for(Voyage.replay(levels[0], [0, 1, 2])) == Hint { undos: 0, tile: middle }
  expect hint_for(Voyage.replay(levels[0], [0, 1, 2, 3, 4])) == Hint { undos: 2, tile: middle }
  expect hint_for(Voyage.replay(levels[0], levels[0].solution)) is none
}

fn hint_after(level: Level, casts: [Tile]) -> Hint? { hint_for(Voyage.replay(level, casts)) }

test "a hint rings a cast that wins, though the level's solution doesn't have it" {
  expect hint_after(levels[8], [73, 73, 73, 60, 26]) == Hint { undos: 0, tile: 27 }
  expect hint_after(uncharted_level(42), [51; 5]) == Hint { undos: 0, tile: 40 }
}

test "a hint rings the first of two casts that win, and the more western if either would do" {
  expect hint_after(levels[8], [73, 73, 73, 60]) == Hint { undos: 0, tile: 26 }
  expect hint_after(uncharted_level(42), [51; 4]) == Hint { undos: 0, tile: 51 }
  expect Voyage.replay(levels[5], [88, 88, 88, 63, 61]).stage() == :won
  expect hint_after(levels[5], [88, 88, 88]) == Hint { undos: 0, tile: 61 }
}

test "a hint takes back just enough casts for a win to fit in the limit" {
  expect hint_after(levels[8], [73, 73, 73, 60, 26, 126, 125, 124, 123, 122, 121])
    == Hint { undos: 1, tile: 27 }
  expect hint_after(levels[0], [63, 0, 1, 2, 3]) == Hint { undos: 1, tile: 63 }
  expect hint_after(levels[0], [63, 0, 1, 2]) == Hint { undos: 0, tile: 63 }
}

test "following the hints wins, whatever was cast before" (number: u8, casts: List<Tile>) {
  set_time_limit(2m)
  var voyage = Voyage.replay(levels[number % 10], casts)
  _ = follow_hints(edit voyage)
  expect voyage.stage() == :won
}

// Takes back what each hint says to, and casts where it points. Returns how many were followed.
fn follow_hints(edit voyage: Voyage) -> Int {
  var followed = 0
  while hint_for(voyage) is some(hint) {
    voyage = Voyage.replay(voyage.level, voyage.casts[..voyage.casts.size - hint.undos])
    voyage.cast(hint.tile)
    followed += 1
  }

  followed
}

test "the hints alone win every level in par or fewer" {
  set_time_limit(5m)
  number = each(0..levels.size + sea_count)
  level = levels.get(number) else uncharted_level(SeaNumber(number - levels.size + 1))
  var voyage = Voyage(level)
  followed = follow_hints(edit voyage)
  expect followed <= level.par()
  expect (voyage.stage(), voyage.casts.size) == (:won, followed)
}

test "following the hints wins an uncharted sea, whatever was cast before" (
  sea: SeaNumber,
  casts: List<Tile>,
) {
  set_time_limit(5m)
  var voyage = Voyage.replay(uncharted_level(sea), casts)
  _ = follow_hints(edit voyage)
  expect voyage.stage() == :won
}

test "following the hints wins an own sea, however wasteful its solution" (
  number: u8,
  edits: List<(Shaping, Tile)>,
  idle: List<Tile>,
  casts: List<Tile>,
) {
  set_time_limit(5m)
  level = levels[number % 10]
  var draft = Draft.copy_of(level)
  for (shaping, tile) in edits[..min(edits.size, 4)] {
    draft.shape(shaping, tile) catch _ { continue }
  }

  // Some edits spoil the level's way to win, and then there's no sea to finish.
  draft.offer(Voyage.replay(draft.trial(), idle[..min(idle.size, 10)] + level.solution).casts)
  sea = OwnSea.of(draft) else return
  var fresh = Voyage(sea.level()), strayed = Voyage.replay(sea.level(), casts)
  expect follow_hints(edit fresh) <= sea.level().par()
  _ = follow_hints(edit strayed)
  expect (fresh.stage(), strayed.stage()) == (:won, :won)
}

// The four rules as README.md gives them, with every cast tried for real.
fn plain_hint(voyage: Voyage) -> Hint? {
  if voyage.stage() == :won { return none }
  for undos in 0..=voyage.casts.size {
    kept = Voyage.replay(voyage.level, voyage.casts[..voyage.casts.size - undos])
    for tile in all_tiles {
      if is_won_by(kept, [tile]) { return Hint { undos, tile } }
    }

    var rest = List<Tile>()
    for i, tile in kept.level.solution {
      earlier = kept.level.solution[..i].count(other => other == tile)
      if earlier >= kept.casts.count(other => other == tile) { rest.push(tile) }
    }

    if is_won_by(kept, rest) { return Hint { undos, tile: rest[0] } }
    if undos > 0 { continue }
    for tile in all_tiles {
      var next = copy kept
      next.cast(tile) catch _ { continue }
      if all_tiles.any(second => is_won_by(next, [second])) { return Hint { undos, tile } }
    }
  }

  none
}

fn is_won_by(voyage: Voyage, casts: [Tile]) -> Bool {
  var tried = copy voyage
  for tile in casts {
    tried.cast(tile) catch _ { return false }
    if tried.stage() == :won { return true }
  }

  false
}

test "a hint is the one that trying every cast gives" (
  number: u8,
  followed: u8,
  strays: List<(Bool, Tile)>,
) {
  set_time_limit(10m)
  level = levels.get(number % 16) else uncharted_level(SeaNumber(number))
  var voyage = Voyage.replay(level, level.solution[..followed % level.par()])

  // Most tiles are too deep to matter, so half of the stray casts are at shallow or dry ones.
  for (is_shallow, drawn) in strays {
    tiles = all_tiles.filter(tile => not is_shallow or voyage.coast.seabed.heights[tile] >= 0)
    voyage.cast(tiles[drawn % tiles.size]) catch _ { continue }
  }

  expect hint_for(voyage) == plain_hint(voyage)
}
