import test_tabs { css }
import ./author { chart_blank }
import ./player { casts_left, is_pressed, open_game, readout }

with test_tabs

test "a level can be played with the keyboard alone" {
  tab = open_game()
  tab.press("up")
  expect readout(tab).starts_with("Sand at 0")
  tab.press("up")
  tab.press("right")
  expect readout(tab).starts_with("Clay with a forest at −1")
  tab.press("left")
  expect readout(tab).starts_with("Sand at −1")
  tab.press("down")
  tab.press("enter")
  tab.press("space")
  tab.press("z")
  expect casts_left(tab) == "5 casts left"
  tab.press("y")
  tab.press("enter")
  expect tab.is_visible("Everyone is ashore")
  tab.press("r")
  expect casts_left(tab) == "6 casts left"
}

test "a held key casts once, and Enter on a button doesn't cast" {
  tab = open_game()
  tab.press("up")
  tab.key_down("enter")
  tab.key_repeat("enter")
  tab.key_up("enter")
  tab.press_in("Heights", "enter")
  expect casts_left(tab) == "5 casts left"
  tab.reload()
  expect is_pressed(tab, "Heights")
}

test "the help gives each material's slope, and keeps keys from the game" {
  tab = open_game()
  tab.press("up")
  tab.press("enter")
  tab.click("How to play")
  expect tab.texts(css("dialog .slopes p")) == ["Sand 1 step", "Clay 2 steps", "Rock 3 steps"]
  tab.press("r")
  tab.press("escape")
  expect casts_left(tab) == "5 casts left"
}

test "N switches Heights in play and in charting alike" {
  tab = open_game()
  for key in ["up", "n"] { tab.press(key) }
  expect is_pressed(tab, "Heights")
  chart_blank(tab)
  expect is_pressed(tab, "Heights")
  tab.press("n")
  expect not is_pressed(tab, "Heights")
  tab.reload()
  expect not is_pressed(tab, "Heights")
}
