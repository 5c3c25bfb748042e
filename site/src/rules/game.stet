// A voyage with its Undo and Redo. A level and a try at the draft each have a game of their own.
import extra/undo
import ./hex { Tile }
import ./voyage { Voyage }

pub type Move = cast(Tile) | undo | redo | start_over

pub type Game { pub readonly voyage: Voyage, history: undo.History<Voyage> }

// Each cast that led to the voyage can be taken back, so Undo still works after a reload.
pub fn Game.new(take voyage: Voyage) -> Game {
  var history = undo.History<Voyage>.new()
  for count in 0..voyage.casts.size {
    history.record(Voyage.replay(voyage.level, voyage.casts[..count]))
  }

  Game { voyage, history }
}

pub fn Game.can_undo(self) -> Bool { @history.can_undo() }

pub fn Game.can_redo(self) -> Bool { @history.can_redo() }

// Returns false, and changes nothing, if the move can't be made.
pub fn Game.make(edit self, move: Move) -> Bool {
  match move {
    :cast(tile) => @history.change(edit @voyage, it => it.cast(tile)) catch _ { return false }
    :undo => return @history.undo(edit @voyage)
    :redo => return @history.redo(edit @voyage)
    :start_over => {
      if @voyage.casts.is_empty() { return false }
      fresh = Voyage(@voyage.level)
      @history.change(edit @voyage, it => it = copy fresh)
    }
  }

  true
}
