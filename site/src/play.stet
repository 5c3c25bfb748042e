// The level that this tab plays. It waits as it was left while the draft is charted or tried.
import ./aim
import ./rules/game { Game, Move }
import ./rules/hint { hint_for }
import ./rules/logbook { Waters }
import ./rules/voyage { Voyage }
import ./saves

// Each tab plays its own voyage, and only reads a saved one as it opens or goes to a level.
pub var waters = saves.logbook.waters
pub var game = Game(Voyage.replay(@waters.level(), saves.logbook.casts))
pub live voyage = @game.voyage

// A hint stays up through any undos that it asks for, and goes with the next cast.
var wants_hint = false
pub live hint = if @wants_hint { hint_for(@voyage) } else { none }

pub fn ask_for_hint() { @wants_hint = @voyage.stage() != :won }

// Plays a level from where the logbook says that it was left.
pub fn resume(chosen: Waters) {
  @waters = chosen
  @game = Game(Voyage.replay(chosen.level(), saves.logbook.casts_to_resume(chosen)))
  @wants_hint = false
  aim.set(none)
}

pub fn make(move: Move) {
  if not @game.make(move) { return }
  if move is :cast(_) { @wants_hint = false }
  (current, casts, is_won) = (@waters, @voyage.casts, @voyage.stage() == :won)
  saves.change(it => if it.has(current) { it.record(current, casts, is_won) })
}

// Starts over without saving it as a move, which could erase another tab's voyage.
pub fn clear_casts() { _ = @game.make(:start_over) }
