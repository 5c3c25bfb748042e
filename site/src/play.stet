// The game in progress, and all that the player can do to it.
import extra/undo
import ./rules/campaign { levels }
import ./rules/forecast { Forecast }
import ./rules/hex { Tile }
import ./rules/voyage { Voyage }

pub var voyage = Voyage(levels[0])
var history = undo.History<Voyage>.new()

// The tile that the hook hangs over.
pub var aim: Tile? = none

pub live stage = @voyage.stage()
pub live can_undo = @history.can_undo()
pub live can_redo = @history.can_redo()

pub live forecast = if @aim is some(tile) and @stage == :fishing {
  some(Forecast(@voyage.coast.seabed, tile))
} else {
  none
}

// For each boat, its home, or else the landing that comes closest to being one.
pub live prospects = @voyage.prospects()

pub fn aim_at(tile: Tile?) { @aim = tile }

// A cast that's refused does nothing. The forecast has already said why.
pub fn cast() {
  tile = @aim else return
  @history.change(edit @voyage, it => it.cast(tile)) catch _ { return }
}

pub fn undo_cast() { @history.undo(edit @voyage) }

pub fn redo_cast() { @history.redo(edit @voyage) }

pub fn start_over() {
  fresh = Voyage(@voyage.level)
  @history.change(edit @voyage, it => it = copy fresh)
}
