// The draft, and all that the player can do to it.
import storage
import extra/undo
import ./rules/draft { Draft, Terrain }
import ./rules/hex { Tile }
import ./rules/packed { Packed }
import ./rules/tool { Tool }
import ./sound

const no_draft: Packed? = none

// Every tab has the same draft, so an Undo here would erase what another has done to it.
live saved = storage.slot("draft", no_draft, on.outside_change: @history.clear())
pub live draft = @saved.value?.unpack()
var history = undo.History<Draft>.new()

// Whether this tab is working on the draft, which a reload doesn't change.
live was_opened = storage.slot("is-charting", false, area: :session)
pub live is_open = @was_opened.value and @draft is not none

pub var tool = Tool.shape(:raise)

// What the Ground tool laid last.
pub var terrain = Terrain.rock

pub live can_undo = @history.can_undo()
pub live can_redo = @history.can_redo()

pub fn open() { @was_opened.set(true) }

pub fn close() {
  if @was_opened.value { @was_opened.set(false) }
}

// This replaces any draft that there is, for good.
pub fn begin(fresh: Draft) {
  @saved.set(Packed(fresh))
  @history.clear()
  @tool = :shape(:raise)
  open()
}

pub fn choose(chosen: Tool) {
  @tool = chosen
  if chosen is :shape(:ground(laid)) { @terrain = laid }
}

// An edit that's refused does nothing. The preview has already said why.
pub fn use_tool(tile: Tile) {
  var changed = newest() else return
  preview = @tool.preview(changed, tile)
  :shape(shaping) = @tool else return
  @history.change(edit changed, it => it.shape(shaping, tile)) catch _ { return sound.snag() }
  @saved.set(Packed(changed))
  sound.haul(preview.rising.size + preview.sinking.size)
}

pub fn undo_edit() {
  var changed = newest() else return
  if @history.undo(edit changed) { restore(changed) }
}

pub fn redo_edit() {
  var changed = newest() else return
  if @history.redo(edit changed) { restore(changed) }
}

fn restore(take step: Draft) {
  if @draft is some(left) { step.carry_solution(left) }
  @saved.set(Packed(step))
}

// A tab that has been asleep may not have heard what another has charted.
fn newest() -> Draft? {
  @saved.read_again()
  @draft
}
