import test_tabs { BrowserTab, css, wait }
import ./author { progress, resume_draft, saved_draft }
import ./player { casts_left, choose_level, click, open_game, point_at, title }
import ./rules/draft { Draft }
import ./rules/own_sea { crab_sea, renamed }

with test_tabs

fn level(name: Str) -> Text { css(".levels button", showing: name) }

fn click_twice(tab: BrowserTab, target: Str, gap: Duration) {
  tab.hover(target)
  click(tab)
  wait(gap)
  click(tab)
}

test "a double-click on a level spends no cast" {
  tab = open_game()
  tab.click("Levels")
  click_twice(tab, level("9. Fire Under Water"), each(120ms, 300ms))
  expect (title(tab), casts_left(tab)) == ("9. Fire Under Water", "11 casts left")
  expect tab.is_disabled("Undo")
}

test "a double-click on Begin blank leaves the draft blank" {
  tab = open_game()
  tab.click("Levels")
  click_twice(tab, "Begin blank", 120ms)
  expect saved_draft(tab) == Draft.blank()
}

test "a double-click on Save or Go on keeps the draft's ground and solution" {
  set_time_limit(2m)
  tab = open_game()
  resume_draft(tab, crab_sea().draft)
  tab.click("Raise")
  tab.click("Rename")
  tab.type("Title", "Crab Key")
  click_twice(tab, "Save", 120ms)
  tab.reload()
  expect saved_draft(tab) == renamed(crab_sea(), "Crab Key").draft
  choose_level(tab, "2. The Needle")
  tab.click("Levels")
  click_twice(tab, "Go on with “Crab Key”", 120ms)
  expect title(tab) == "Crab Key" and progress(tab).starts_with("Par is 2")
}

test "moving from a dialog to a tile works at once, and two quick clicks there haul twice" {
  tab = open_game()
  tab.click("Levels")
  tab.hover(level("1. First Bite"))
  click(tab)
  point_at(tab, 0, 0, 0)
  click(tab)
  wait(120ms)
  click(tab)
  expect casts_left(tab) == "4 casts left"
}
