// A try at the draft. It isn't saved, apart from a win, which may become the draft's solution.
import ./aim
import ./charting
import ./rules/game { Game, Move }
import ./rules/voyage { Voyage }

// This is none unless a try is under way.
pub var game: Game? = none

pub fn begin() {
  if charting.draft is some(draft) and draft.obstacle() is none {
    @game = Game(Voyage(draft.trial()))
    aim.set(none)
  }
}

pub fn end() { @game = none }

pub fn make(move: Move) {
  is_made = edit @game is some(game) and game.make(move)
  if is_made and @game?.voyage is some(voyage) and voyage.stage() == :won {
    charting.offer(voyage.casts)
  }
}
