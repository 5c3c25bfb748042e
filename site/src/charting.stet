// The draft, and all that the player can do to it.
import storage
import extra/undo
import ./rules/boat { Boat }
import ./rules/brush { Brush }
import ./rules/draft { Draft }
import ./rules/fleet { Name }
import ./rules/hex { Tile }
import ./rules/packed { Packed }
import ./rules/terrain { Terrain }
import ./rules/tool { Tool }
import ./sound

const no_draft: Packed? = none

// Every tab has the same draft, so an Undo here would erase what another has done to it.
live saved = storage.slot("draft", no_draft, on.outside_change: @history.clear())
pub live draft = @saved.value?.unpack()
var history = undo.History<Draft>.new()

// Whether this tab is working on the draft, which a reload doesn't change.
live was_opened = storage.slot("is-charting", false, area: :session)
pub live is_open = @was_opened.value and @draft is not none

pub var tool = Tool.shape(:raise)

// What the Ground tool laid last.
pub var terrain = Terrain.rock

pub var brush = Brush.narrow

// The boat whose form is open, which may not be in the draft yet.
pub var open_boat: Boat? = none

pub live can_undo = @history.can_undo()
pub live can_redo = @history.can_redo()

pub fn open() { @was_opened.set(true) }

pub fn close() {
  close_boat()
  if @was_opened.value { @was_opened.set(false) }
}

// This replaces any draft that there is, for good.
pub fn begin(fresh: Draft) {
  @saved.set(Packed(fresh))
  @history.clear()
  @tool = :shape(:raise)
  @brush = :narrow
  open()
}

pub fn discard() {
  @saved.set(none)
  @history.clear()
}

// Otherwise a draft that another tab began later would take over this one.
task close_without_draft {
  run while @was_opened.value and @draft is none

  close()
}

pub fn choose(chosen: Tool) {
  @tool = chosen
  if chosen is :shape(:ground(laid)) { @terrain = laid }
}

pub fn toggle_wide() {
  @brush = if @brush == :wide { :narrow } else { :wide }
}

// An edit that's refused does nothing. The preview has already said why.
pub fn use_tool(tile: Tile) {
  :shape(shaping) = @tool else return edit_boat(tile)
  preview = @tool.preview(@draft else return, tile, brush: @brush)
  change(it => it.shape(shaping, tile, brush: @brush)) catch _ { return sound.snag() }
  sound.haul(preview.rising().size + preview.sinking().size)
}

pub fn edit_boat(anchorage: Tile) {
  @open_boat = (@draft else return).boat_for(anchorage) catch _ { return sound.snag() }
}

pub fn close_boat() { @open_boat = none }

// The form lets only a lawful boat through, but another tab may have filled the fleet meanwhile.
pub fn put_boat(boat: Boat) {
  change(it => if not it.put_boat(boat) { sound.snag() })
  close_boat()
}

pub fn remove_boat(anchorage: Tile) {
  change(it => it.remove_boat(anchorage))
  close_boat()
}

pub fn rename(title: Name) { change(it => it.rename(title)) }

// A win isn't a step to undo.
pub fn offer(casts: [Tile]) {
  var changed = newest() else return
  changed.offer(casts)
  @saved.set(Packed(changed))
}

// Makes one step that can be undone.
fn change<E>(make_edit: fn(edit Draft) fails E) fails E {
  var changed = newest() else return
  @history.change(edit changed, make_edit)
  @saved.set(Packed(changed))
}

pub fn undo_edit() {
  var changed = newest() else return
  if @history.undo(edit changed) { restore(changed) }
}

pub fn redo_edit() {
  var changed = newest() else return
  if @history.redo(edit changed) { restore(changed) }
}

fn restore(take step: Draft) {
  if @draft is some(left) { step.carry_solution(left) }
  @saved.set(Packed(step))
}

// A tab that has been asleep may not have heard what another has charted.
pub fn newest() -> Draft? {
  @saved.read_again()
  @draft
}
