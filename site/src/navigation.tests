// Going from one level to another, and to the draft and back, in one tab.
import test_tabs { css }
import ./author { chart_blank }
import ./player { cast_at, casts_left, choose_level, open_game, resume, waste_cast }
import ./rules/campaign { levels }
import ./rules/logbook { Logbook }

with test_tabs

test "choosing the same level keeps its casts, and Undo doesn't reach into another" {
  tab = open_game()
  waste_cast(tab)
  choose_level(tab, "1. First Bite")
  expect casts_left(tab) == "5 casts left"
  choose_level(tab, "10. Somewhere to Sit")
  expect casts_left(tab) == "16 casts left" and tab.is_disabled("Undo")
  expect tab.count(css(".boat")) == 4
}

test "a voyage is still there after a look at another level" {
  tab = open_game()
  waste_cast(tab)
  choose_level(tab, "2. The Needle")
  choose_level(tab, "1. First Bite")
  expect casts_left(tab) == "5 casts left"
}

test "choosing the level again when it's out of casts can be undone" {
  set_time_limit(2m)
  tab = open_game()
  cast_at(tab, levels[0], [63, 0, 1, 2, 3, 4])
  choose_level(tab, "1. First Bite")
  expect casts_left(tab) == "6 casts left"
  tab.press("z")
  expect casts_left(tab) == "0 casts left"
}

test "coming back from the draft doesn't start over a voyage that's out of casts" {
  tab = open_game()
  resume(tab, Logbook { casts: [0, 1, 2, 3, 4, 5] })
  chart_blank(tab)
  expect not tab.is_visible("Out of casts")
  choose_level(tab, "1. First Bite")
  tab.reload()
  expect tab.is_visible("Out of casts")
}
