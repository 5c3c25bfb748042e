// Opening saves that an earlier release wrote, or that are damaged.
import test_tabs { css }
import ./player { cast_at, casts_left, choose_level, open_game, stars_of, title }
import ./rules/uncharted { uncharted_level }

with test_tabs

test "a save that the first release wrote still opens where it left off" {
  tab = open_game()
  save = `{"waters":{"charted":2},"casts":[73,41,41],"best":[[1,4]]}`
  tab.store(:local, "logbook", save)
  tab.reload()
  expect (title(tab), casts_left(tab)) == ("2. The Needle", "5 casts left")
  expect tab.texts(css(".crew-1 .tally")) == ["has 2", "has 1"]
  expect stars_of(tab, 1) == 2
}

test "an unfinished sea from the first release's save is on the chart until it's won" {
  set_time_limit(2m)
  tab = open_game()
  level = uncharted_level(7)
  save = `{"waters":{"uncharted":7},"casts":[CAST],"best":[]}`
  tab.store(:local, "logbook", save.replace("CAST", "{level.solution[0]}"))
  tab.reload()
  choose_level(tab, "1. First Bite")
  tab.reload()
  choose_level(tab, "Uncharted Sea 7")
  expect (title(tab), casts_left(tab)) == ("Uncharted Sea 7", "8 casts left")
  tab.click("Undo")
  cast_at(tab, level, level.solution)
  tab.click("Sail on")
  tab.click("Levels")
  expect tab.texts(css(".level-title"))[10..] == ["Uncharted waters"]
}

test "a win from the first release's save isn't kept as an unfinished voyage" {
  tab = open_game()
  tab.store(:local, "logbook", `{"waters":{"charted":1},"casts":[63,63,63],"best":[[1,3]]}`)
  tab.reload()
  for _ in 0..2 {
    choose_level(tab, "2. The Needle")
    choose_level(tab, "1. First Bite")
  }

  expect (casts_left(tab), stars_of(tab, 1)) == ("6 casts left", 3)
}

test "a damaged save starts a new game" {
  tab = open_game()
  tab.store(:local, "logbook", each("\{", `{"casts": [500]}`, `{"waters": {"charted": 11}}`))
  tab.reload()
  expect (title(tab), casts_left(tab)) == ("1. First Bite", "6 casts left")
}
