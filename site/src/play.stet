// The game in progress, and all that the player can do to it.
import extra/undo
import ./aim
import ./charting
import ./rules/forecast { Forecast }
import ./rules/hint { hint_for }
import ./rules/logbook { Waters }
import ./rules/voyage { Voyage }
import ./saves
import ./sound

// Each tab plays its own voyage, and only reads a saved one as it opens or chooses a level.
pub var waters = saves.logbook.waters
pub var voyage = Voyage.replay(@waters.level(), saves.logbook.casts)
var history = history_of(@voyage)

// While the draft is being tried, the voyage is on that, and isn't saved.
pub var is_trial = false

// A hint stays up through any undos that it asks for, and goes with the next cast.
var wants_hint = false
pub live hint = if @wants_hint { hint_for(@voyage) } else { none }

pub live hinted_tile = if @hint is some(advice) and advice.undos == 0 {
  some(advice.tile)
} else {
  none
}

pub live stage = @voyage.stage()
pub live can_undo = @history.can_undo()
pub live can_redo = @history.can_redo()

pub live forecast = if aim.tile is some(tile) and @stage == :fishing {
  some(Forecast(@voyage.coast.seabed, tile))
} else {
  none
}

// The steps that led to a voyage, so that Undo still works after a reload.
fn history_of(reached: Voyage) -> undo.History<Voyage> {
  var steps = undo.History<Voyage>.new()
  for count in 0..reached.casts.size {
    steps.record(Voyage.replay(reached.level, reached.casts[..count]))
  }

  steps
}

// Plays a level from where the logbook says that it was left.
pub fn resume(chosen: Waters) {
  @waters = chosen
  @is_trial = false
  set_out(Voyage.replay(chosen.level(), saves.logbook.casts_to_resume(chosen)))
}

fn set_out(take start: Voyage) {
  @voyage = start
  @history = history_of(@voyage)
  aim.set(none)
  @wants_hint = false
}

pub fn try_draft() {
  if charting.draft is some(draft) and draft.obstacle() is none {
    @is_trial = true
    set_out(Voyage(draft.trial()))
  }
}

// A cast that's refused does nothing. The forecast has already said why.
pub fn cast() {
  planned = copy @forecast else return
  waiting_before = @voyage.waiting()
  @history.change(edit @voyage, it => it.cast(planned.hooked)) catch _ { return sound.snag() }
  @wants_hint = false
  save()
  sound.haul(planned.rising.size)
  if @voyage.waiting() < waiting_before { sound.chime(@stage == :won) }
}

pub fn ask_for_hint() { @wants_hint = @stage != :won and not @is_trial }

pub fn undo_cast() {
  if @history.undo(edit @voyage) { save() }
}

pub fn redo_cast() {
  if @history.redo(edit @voyage) { save() }
}

pub fn start_over() {
  if @voyage.casts.is_empty() { return }
  clear_casts()
  save()
}

pub fn clear_casts() {
  fresh = Voyage(@voyage.level)
  @history.change(edit @voyage, it => it = copy fresh)
}

fn save() {
  if @is_trial {
    if @stage == :won { charting.offer(@voyage.casts) }
    return
  }

  (current, casts, is_won) = (@waters, @voyage.casts, @voyage.stage() == :won)
  saves.change(it => if it.has(current) { it.record(current, casts, is_won) })
}
