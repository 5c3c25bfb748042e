import test_tabs { css }
import ./author { aim_at, chart_blank, heights, resume_draft, saved_draft, use }
import ./player {
  casts_left, choose_level, click, is_pressed, open_game, open_on_phone, readout, resume, spot,
  touch,
}
import ./rules/campaign { levels }
import ./rules/logbook { Logbook }
import ./rules/samples { tiles_of }

with test_tabs

test "Raise and Lower shape a blank draft, and say when they can't" {
  set_time_limit(2m)
  tab = open_game()
  chart_blank(tab)
  expect saved_draft(tab) == Draft.blank() and tab.is_disabled("Undo")
  use(tab, "Raise", 63, times: 4)
  expect heights(tab, [60, 61, 62, 63]) == [-2, -1, 0, 1]
  tab.click("Lower")
  aim_at(tab, 61)
  expect readout(tab) == "Sand at −1, under the sea | Sinks 3 tiles."
  click(tab)
  expect heights(tab, [60, 61, 62, 63]) == [-2, -2, -1, 0]
  tab.click("Undo")
  use(tab, "Lower", 63)
  before = saved_draft(tab)
  expect heights(tab, [60, 61, 62, 63]) == [-2, -1, 0, 0]
  use(tab, "Lower", 0)
  expect readout(tab) == "Sand at −3, under the sea | It can't go any deeper."
  use(tab, "Ground", 0)
  expect readout(tab) == "Sand at −3, under the sea | The outer ring has to stay bare sand."
  expect saved_draft(tab) == before
  tab.click("Undo")
  expect heights(tab, [63]) == [1]
}

test "one Undo takes back new ground and all that sank with it, and a reload keeps the draft" {
  set_time_limit(2m)
  tab = open_game()
  chart_blank(tab)
  for tile in [63, 50, 51, 62, 64, 75, 76] { use(tab, "Rock", tile) }
  use(tab, "Raise", 63, times: 6)
  before = saved_draft(tab)
  use(tab, "Sand", 62)
  expect heights(tab, [62, 63, 64]) == [-2, 1, 0]
  tab.click("Undo")
  expect saved_draft(tab) == before and heights(tab, [62, 63, 64]) == [0, 3, 0]
  tab.click("Redo")
  tab.reload()
  aim_at(tab, 62)
  expect readout(tab).starts_with("Sand at −2") and tab.is_visible("Raise")
}

test "the keys alone can shape a draft, and don't reach the voyage that was left" {
  tab = open_game()
  resume(tab, Logbook { casts: [63] })
  for label in ["Levels", "Begin blank"] { tab.press_in(label, "enter") }
  for key in ["up", "r", "enter", "u", "enter", "space", "space", "l", "enter", "z", "h"] {
    tab.press(key)
  }

  expect readout(tab) == "Rock at 0, under the sea | Sinks 1 tile."
  tab.press("y")
  tab.press("f")
  tab.press("enter")
  expect readout(tab).starts_with("Clay with a forest at −1")
  tab.click("How to play")
  expect tab.has_text(css(".shortcuts"), "Ground: a forest on clay")
  tab.press("escape")
  choose_level(tab, "1. First Bite")
  expect casts_left(tab) == "5 casts left"
}

test "a finger aims an edit with one tap, and makes it with the next" {
  tab = open_on_phone(390, 800)
  chart_blank(tab)
  tab.tap("Wreck")
  touch(tab, spot(tab, 63, -3))
  expect readout(tab) == "Sand at −3, under the sea | Makes it a wreck on sand."
  expect saved_draft(tab) == Draft.blank()
  touch(tab, spot(tab, 63, -3))
  expect readout(tab).starts_with("Sand with a wreck")
}

test "Ground lays rock at first, and then what it laid last, even in a new draft" {
  set_time_limit(2m)
  tab = open_game()
  chart_blank(tab)
  tab.click("Ground")
  aim_at(tab, 63)
  expect readout(tab).ends_with("| Makes it rock.")
  for tool in ["Forest", "Raise", "Ground"] { tab.click(tool) }
  aim_at(tab, 63)
  expect readout(tab).ends_with("| Makes it a forest on clay.")
  chart_blank(tab)
  tab.click("Replace")
  expect is_pressed(tab, "Raise")
  use(tab, "Ground", 63)
  expect tiles_of(saved_draft(tab), :forest) == [63]
}

test "a draft is replaced only once the player agrees" {
  tab = open_game()
  chart_blank(tab)
  use(tab, "Raise", 63)
  choose_level(tab, "2. The Needle")
  tab.click("Levels")
  tab.click("Begin from “The Needle”")
  tab.click("Cancel")
  tab.click("Go on with “A New Sea”")
  expect heights(tab, [63]) == [-2] and tab.is_enabled("Undo")
  tab.click("Levels")
  tab.click("Begin from “The Needle”")
  tab.click("Replace")
  expect saved_draft(tab) == Draft.copy_of(levels[1]) and tab.is_disabled("Undo")
  expect tab.texts(css(".boat h3")) == ["The Lamplighters", "The Cocklers"]
}

test "charting outlasts random use, and leaves a draft that can be read" {
  set_time_limit(3m)
  tab = open_game()
  resume_draft(tab, Draft.copy_of(levels[1]))
  tab.run_random_steps(80)
  expect saved_draft(tab) succeeds
}
