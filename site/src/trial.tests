// Trying a draft, and what becomes of its solution.
import test_tabs { BrowserTab, css }
import ./author { aim_at, chart_blank, progress, remove_listed, resume_draft, saved_draft, use }
import ./player {
  banner_text, cast_at, casts_left, choose_level, is_pressed, open_game, readout, resume, saved,
}
import ./rules/campaign { levels }
import ./rules/hex { Tile }
import ./rules/logbook { Logbook }
import ./rules/samples { crab_island, crabs, playing_crabs }
import ./rules/voyage { Voyage }

with test_tabs

// Tries the draft from its start, and returns what the banner says.
fn try_casts(tab: BrowserTab, casts: [Tile]) -> Text {
  tab.click(if tab.is_visible("Play again") { "Play again" } else { "Try it" })
  expect casts_left(tab) == "20 casts left"
  cast_at(tab, saved_draft(tab).trial(), casts)
  tab.texts(css(".banner p")).join("")
}

fn try_crabs(tab: BrowserTab, casts: [Tile]) {
  resume_draft(tab, crab_island())
  _ = try_casts(tab, casts)
}

const current_level = css(`.levels [aria-current="true"]`)

fn rename(tab: BrowserTab, title: Str) {
  tab.click("Rename")
  tab.type("Title", title)
  tab.click("Save")
}

test "a draft's par is its shortest win, and is kept through a reload and a new title" {
  set_time_limit(3m)
  tab = open_game()
  chart_blank(tab)
  use(tab, "Raise", 63, times: 3)
  expect tab.is_disabled("Try it")
  expect progress(tab) == "It has no solution yet. It can't be tried until it has a boat."
  use(tab, "Boats", 123)
  tab.type("Need 2", "Room")
  tab.type("Number for need 2", "7")
  tab.click("Save")
  expect saved_draft(tab) == crab_island()
  expect try_casts(tab, [0, 63, 63]) == "You took 3 casts. Par is 3, and the limit is 7."
  expect try_casts(tab, [63, 63]) == "You took 2 casts. Par is 2, and the limit is 6."
  expect try_casts(tab, [0, 1, 63, 63]) == "You took 4 casts. Par is 2, and the limit is 6."
  tab.reload()
  expect progress(tab) == "Par is 2, and the limit is 6."
  expect saved_draft(tab).seabed == crab_island().seabed and crab_island().seabed.heights[63] == 0
  rename(tab, "Île aux Crabes 🦀")
  expect progress(tab) == "Par is 2, and the limit is 6."
  use(tab, "Raise", 63, times: 2)
  expect tab.is_disabled("Try it")
  expect progress(tab)
    == "It has no solution yet. It can't be tried, since every boat is already settled before any cast."
  tab.click("Undo")
  tab.click("Undo")
  expect progress(tab) == "Par is 2, and the limit is 6."
  expect tab.stored(:local, "logbook") is none
}

test "a win outlasts the Undo of a title, and comes back with the Redo of an edit" {
  set_time_limit(2m)
  tab = open_game()
  resume_draft(tab, crab_island())
  use(tab, "Raise", 0)
  rename(tab, "Crabs")
  _ = try_casts(tab, [63, 63])
  tab.click("To the draft")
  for (button, par) in [("Undo", 2), ("Undo", 0), ("Redo", 2), ("Redo", 2)] {
    tab.click(button)
    expect saved_draft(tab).solution.size == par
  }
}

test "a try has no Hint" {
  tab = open_game()
  tab.click("Hint")
  expect tab.count(css(".hint")) == 1
  resume_draft(tab, crab_island())
  tab.click("Try it")
  expect tab.is_focused(css("canvas"))
  tab.press("h")
  expect not tab.is_visible("Hint") and tab.count(css(".hint")) == 0
  expect tab.texts(css(".casts p")) == ["20 casts left · no par yet"]
  tab.click("Edit draft")
  expect tab.is_visible("Raise")
}

test "a copy of the last level starts afresh, isn't a finale, and leaves the level's voyage alone" {
  set_time_limit(3m)
  tab = open_game()
  resume(tab, Logbook { waters: :charted(10), casts: [37, 51, 51] })
  tab.click("Levels")
  tab.click("Begin from “Somewhere to Sit”")
  copied = saved_draft(tab)
  expect (copied.seabed, copied.boats) == (levels[9].seabed, levels[9].boats)
  expect progress(tab).starts_with("It has no solution yet.")
  casts: List<Tile> = [37, 51, 51, 51, 51, 98, 98, 98, 61, 98]
  expect try_casts(tab, casts) == "You took 10 casts. Par is 10, and the limit is 14."
  expect tab.texts(css("h2")) == ["A New Sea", "Everyone is ashore"]
  expect Voyage.replay(copied.trial(), casts).giants_seat() is none
  choose_level(tab, "10. Somewhere to Sit")
  expect casts_left(tab) == "13 casts left" and saved(tab).best.is_empty()
}

test "a try and the level that was left each have their own casts" {
  set_time_limit(2m)
  tab = open_game()
  choose_level(tab, "2. The Needle")
  cast_at(tab, levels[1], [73])
  try_crabs(tab, [63])
  tab.click("Levels")
  expect tab.count(current_level) == 0 and tab.is_visible("Begin from “The Needle”")
  tab.click("Go on with “A New Sea”")
  aim_at(tab, 63)
  expect readout(tab).starts_with("Sand at 0, under the sea")
  _ = try_casts(tab, [63])
  choose_level(tab, "2. The Needle")
  expect casts_left(tab) == "7 casts left"
  tab.click("Levels")
  expect tab.count(current_level) == 1
}

test "a reload during a try comes back to the draft, without the try's casts" {
  tab = open_game()
  try_crabs(tab, [63])
  tab.reload()
  aim_at(tab, 63)
  expect tab.is_visible("Raise") and readout(tab).starts_with("Sand at 0")
  expect progress(tab).starts_with("It has no solution yet.")
}

test "a try can run out of casts, and R starts it over until the draft is edited again" {
  set_time_limit(3m)
  tab = open_game()
  try_crabs(tab, List.filled_by(20, i => Tile(i % 7)))
  expect banner_text(tab) == ["Out of casts", "1 boat is still waiting."]
  tab.click("Take one back")
  expect tab.texts(css(".casts p")) == ["1 cast left · no par yet"]
  tab.press("r")
  expect casts_left(tab) == "20 casts left"
  tab.click("Edit draft")
  tab.press("r")
  expect is_pressed(tab, "Ground") and is_pressed(tab, "Rock")
}

test "a try goes on when the level that was left is removed, and the page then goes to level 1" {
  set_time_limit(2m)
  tab = open_game()
  resume(tab, playing_crabs())
  try_crabs(tab, [63])
  tab.click("Levels")
  remove_listed(tab, crabs)
  expect casts_left(tab) == "19 casts left" and tab.is_visible("Begin from “{crabs}”")
  tab.click("Go on with “A New Sea”")
  tab.click("Levels")
  expect tab.is_visible("Begin from “First Bite”")
}
