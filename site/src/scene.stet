// What's on the sea, which is either a voyage or the draft, and where a click or a key goes.
import ./aim
import ./charting
import ./play
import ./rules/preview { Preview }
import ./rules/voyage { Voyage }

// The draft, if that's what is on the sea.
pub live draft = if charting.is_open and not play.is_trial { charting.draft } else { none }
pub live is_charting = @draft is not none

// The level that's being played, unless it's the draft that is on the sea or being tried.
pub live waters = if charting.is_open { none } else { some(play.waters) }

// A draft is shown as its voyage would begin.
pub live voyage = if @draft is some(draft) { Voyage(draft.trial()) } else { play.voyage }

// For each boat, its home, or else the landing that comes closest to being one.
pub live prospects = @voyage.prospects()

pub live preview = if @draft is some(draft) {
  aim.tile.map(tile => charting.tool.preview(draft, tile, brush: charting.brush))
} else {
  play.forecast.map(forecast => Preview.of_haul(forecast))
}

pub live hinted_tile = if @is_charting { none } else { play.hinted_tile }
pub live can_undo = if @is_charting { charting.can_undo } else { play.can_undo }
pub live can_redo = if @is_charting { charting.can_redo } else { play.can_redo }

// Casts or edits, at the tile that's aimed at.
pub fn act() {
  if not @is_charting { return play.cast() }
  if aim.tile is some(tile) { charting.use_tool(tile) }
}

pub fn undo() {
  if @is_charting { charting.undo_edit() } else { play.undo_cast() }
}

pub fn redo() {
  if @is_charting { charting.redo_edit() } else { play.redo_cast() }
}
