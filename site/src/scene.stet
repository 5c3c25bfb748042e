// What's on the sea, and where a click or a key goes. The views ask here, whatever the mode.
import ./aim
import ./charting
import ./play
import ./rules/forecast { Forecast }
import ./rules/game { Move }
import ./rules/preview { Preview }
import ./rules/voyage { Voyage }
import ./sound
import ./trial

// A tab is playing a level, charting the draft or trying it.
pub type Mode = playing | charting | trying

pub live mode = if trial.game is not none {
  Mode.trying
} else if charting.is_open {
  Mode.charting
} else {
  Mode.playing
}

// The level, only while it's being played, and the draft, only while it's being charted.
pub live waters = if @mode == :playing { some(play.waters) } else { none }
pub live draft = if @mode == :charting { charting.draft } else { none }

live game = trial.game else play.game

// A draft is shown as its voyage would begin.
pub live voyage = if @draft is some(draft) { Voyage(draft.trial()) } else { @game.voyage }
pub live stage = @voyage.stage()

// For each boat, its home, or else the landing that comes closest to being one.
pub live prospects = @voyage.prospects()

// A draft's par is 0 until a try wins it, and then follows its shortest win.
pub live par = if @mode == :playing {
  @voyage.level.par()
} else {
  charting.draft?.solution.size else 0
}

// What a click would do at the tile that's aimed at.
pub live preview = if @draft is some(draft) {
  aim.tile.map(tile => charting.tool.preview(draft, tile, brush: charting.brush))
} else if @stage == :fishing {
  aim.tile.map(tile => Preview.of_haul(Forecast(@voyage.coast.seabed, tile)))
} else {
  none
}

pub live hint = if @mode == :playing { play.hint } else { none }

pub live hinted_tile = if @hint is some(advice) and advice.undos == 0 {
  some(advice.tile)
} else {
  none
}

pub live can_undo = if @mode == :charting { charting.can_undo } else { @game.can_undo() }
pub live can_redo = if @mode == :charting { charting.can_redo } else { @game.can_redo() }

// Casts or edits, at the tile that's aimed at.
pub fn act() {
  planned = copy @preview else return
  if @mode == :charting { charting.use_tool(planned.aimed) } else { cast(planned) }
}

// A cast that's refused does nothing. The preview has already said why.
fn cast(planned: Preview) {
  if planned.is_refused() { return sound.snag() }
  waiting_before = @voyage.waiting()
  make(:cast(planned.aimed))
  sound.haul(planned.rising().size)
  if @voyage.waiting() < waiting_before { sound.chime(@stage == :won) }
}

pub fn undo() {
  if @mode == :charting { charting.undo_edit() } else { make(:undo) }
}

pub fn redo() {
  if @mode == :charting { charting.redo_edit() } else { make(:redo) }
}

pub fn start_over() { make(:start_over) }

fn make(move: Move) {
  if @mode == :trying { trial.make(move) } else { play.make(move) }
}
