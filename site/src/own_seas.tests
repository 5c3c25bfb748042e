import test_tabs { css }
import ./author { listed, remove_listed, resume_draft, saved_draft }
import ./player { cast_at, casts_left, open_game, resume, saved, title }
import ./rules/logbook { Logbook }
import ./rules/samples { crab_island, crab_sea, crabs, playing_crabs, sea_called }

with test_tabs

test "Finish needs a solution, and moves the draft to the own seas" {
  set_time_limit(2m)
  tab = open_game()
  resume_draft(tab, crab_island())
  expect tab.is_disabled("Finish")
  resume_draft(tab, crab_sea().draft)
  tab.click("Finish")
  expect listed(tab) == [crabs] and tab.is_focused(css(".own-sea .plain"))
  expect title(tab) == "1. First Bite"
  tab.reload()
  tab.click("Levels")
  expect listed(tab) == [crabs] and not tab.is_visible("Go on with “{crabs}”")
  tab.click(css(".level-title", text: crabs))
  expect tab.texts(css(".casts p")) == ["6 casts left · par 2"]
  cast_at(tab, crab_sea().level(), [0, 63, 63])
  tab.click("Sail on")
  expect tab.count(css(".own-sea .earned")) == 2
}

test "a draft is kept if its finished sea can't be saved" {
  tab = open_game()
  resume_draft(tab, crab_sea().draft)
  tab.set_storage_full(true)
  tab.click("Finish")
  tab.set_storage_full(false)
  tab.reload()
  expect saved_draft(tab) == crab_sea().draft and tab.is_enabled("Finish")
}

test "charting from a copy of an own sea makes another" {
  set_time_limit(2m)
  tab = open_game()
  resume(tab, playing_crabs())
  tab.click("Levels")
  tab.click("Begin from “{crabs}”")
  expect saved_draft(tab) == crab_island()
  tab.click("Try it")
  cast_at(tab, crab_island().trial(), [63, 63])
  tab.click("To the draft")
  tab.click("Finish")
  expect listed(tab) == ["A New Sea", crabs]
  expect (title(tab), casts_left(tab)) == (crabs, "5 casts left")
}

test "Remove asks first, and the page goes from the removed sea to level 1's voyage" {
  tab = open_game()
  resume(tab, playing_crabs())
  tab.click("Levels")
  tab.click("Remove {crabs}")
  tab.click("Cancel")
  expect saved(tab) == playing_crabs()
  remove_listed(tab, crabs)
  expect listed(tab).is_empty()
    and (title(tab), casts_left(tab)) == ("1. First Bite", "5 casts left")
  expect saved(tab) == Logbook { casts: [63], best: playing_crabs().best }
}

test "removing a sea leaves the others in order, and the page where it was" {
  tab = open_game()
  var logbook = playing_crabs()
  for name in ["B", "C", "D"] { logbook.add(sea_called(name)) }
  resume(tab, logbook)
  tab.click("Levels")
  remove_listed(tab, "B")
  expect listed(tab) == ["D", "C", crabs]
    and (title(tab), casts_left(tab)) == (crabs, "5 casts left")
}
