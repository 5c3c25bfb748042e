// Going to a level: by choosing it, by its link, or because what was on the sea has gone.
//
// A tab that has been asleep may not have heard what another has saved. So each of these ways
// begins by reading the save again, and nothing that it calls needs to.
import ./charting
import ./play
import ./rules/logbook { Visit, Waters }
import ./rules/own_sea { OwnSea }
import ./saves
import ./scene
import ./trial

// A level picks up where it was left. Choosing the one that's on the sea leaves it as it is, unless
// another tab has moved there since, or it's over.
pub fn choose(chosen: Waters) {
  saves.read_again()
  if scene.waters != chosen or has_another_tab_moved() {
    visit(chosen)
  } else if play.voyage.stage() != :fishing {
    saves.note(Visit { waters: chosen, ended: play.voyage.casts })
    play.clear_casts()
  }
}

// Each move is saved, so an unfinished voyage that differs from this tab's is another's.
fn has_another_tab_moved() -> Bool {
  unfinished = saves.logbook.casts_to_resume(play.waters)
  not unfinished.is_empty() and unfinished != play.voyage.casts
}

// A sea that's listed already keeps its voyage, even one that's out of casts.
pub fn open_linked_sea(sea: OwnSea) {
  saves.read_again()
  visit(:own(sea), is_by_link: true)
}

// Puts a level on the sea, and saves that it's the one that was played last.
fn visit(waters: Waters, is_by_link: Bool = false) {
  trial.end()
  charting.close()
  play.resume(waters)
  saves.note(Visit.arriving(waters, play.voyage, is_by_link))
}

// The level that was left is picked up afresh after a try, as it is after another level.
pub fn end_trial() {
  if scene.mode != :trying { return }
  saves.read_again()
  trial.end()
  play.resume(play.waters)
}

// The draft may have been finished in another tab.
task leave_lost_draft {
  run while scene.mode == :trying and not charting.is_open

  end_trial()
}

// This covers a sea that's removed in another tab too. A try isn't disturbed by it.
task leave_removed_sea {
  run while not saves.logbook.has(play.waters) and scene.mode != :trying

  saves.read_again()
  play.resume(:charted(1))
}
