import ./campaign { levels }

test "a move that can't be made says so, and leaves nothing to undo" {
  var game = Game(Voyage(levels[0]))
  expect not game.make(each(Move.undo, :redo, :start_over))
  expect game.voyage.casts.is_empty() and not game.can_undo()
}

test "a game that's picked up is undone a cast at a time, and a refused cast isn't a step" {
  var game = Game(Voyage.replay(levels[0], [0, 0, 0]))
  expect not game.make(:cast(0))
  expect game.make(:undo) and game.voyage.casts == [0, 0] and game.can_redo()
}

test "starting over is one step" {
  var game = Game(Voyage.replay(levels[0], [0, 1]))
  expect game.make(:start_over) and game.voyage == Voyage(levels[0])
  expect game.make(:undo) and game.voyage.casts == [0, 1]
}
