// Keeps the logbook in the browser, where every tab shares it.
//
// A tab hears of another's save a moment late, so of two that save the logbook at once, one erases
// the other's change. Moves are made by hand, a tab at a time, but links load whenever they arrive.
// So a visit is saved under a key of its own, and the next move writes it into the logbook.
import json
import page
import storage
import ./rules/logbook { Logbook, Visit }

const prefix = "visit/"

live saved = storage.slot("logbook", Logbook {})

// The visits that aren't in the saved logbook yet, by their keys, with the oldest first.
var visits = stored_visits(Map())
live other_tabs = storage.watch(prefix, on.outside_change: read_again())

pub live logbook = @saved.value.after(@visits.values())
pub live has_failed = @saved.has_failed

// What's under a key never changes, and a sea is slow to check, so a visit is only read once.
fn stored_visits(known: Map<Text, Visit>) -> Map<Text, Visit> {
  var found = Map<Text, Visit>()
  for key in Storage.keys(:local) {
    if not key.starts_with(prefix) { continue }
    found[key] = known.get(key) else (read_visit(key) else continue)
  }

  found
}

fn read_visit(key: Str) -> Visit? { json.try_decode<Visit>(try Storage.get(:local, key)) }

// The visits are read first, so that one which has gone is sure to be in the logbook.
pub fn read_again() {
  @visits = stored_visits(@visits)
  @saved.read_again()
}

// The caller has just read the save again, so the visit is saved after any other tab's.
pub fn note(visit: Visit) {
  key = key_after(@visits.keys().last() else "")
  if Storage.set(:local, key, json.encode(visit)) {
    @visits[key] = visit
  } else {
    // The slot keeps what it can't save until a reload, and tells the player.
    change(it => it.visit(visit))
  }
}

// A key that sorts after this one, and that no other tab will choose.
fn key_after(last: Str) -> Text {
  number = last.cut('+').0.strip_prefix(prefix)?.to_int() else 0
  "{prefix}{(number + 1).zero_pad(9)}+{page.uuid()}"
}

pub fn change(make_change: pure fn(edit Logbook)) {
  read_again()
  seen = copy @visits
  @saved.change(it => {
    it = it.after(seen.values())
    make_change(edit it)
  })

  if @saved.has_failed { return }
  for key, _ in seen { _ = Storage.set(:local, key, none) }
  @visits.clear()
}
