import test_tabs { BrowserTab, css, role }
import ./player { cast_at, casts_left, choose_level, click, open_game, point_at, title, waste_cast }
import ./rules/campaign { levels }
import ./rules/uncharted { SeaNumber, uncharted_level }

with test_tabs

fn banner(tab: BrowserTab) -> List<Text> { tab.texts(css(".banner :is(h2, p)")) }

fn stars_on_chart(tab: BrowserTab, number: Int) -> Int {
  tab.click("Levels")
  stars = tab.count(css(".levels button:nth-child({number}) .earned"))
  tab.click("Close")
  stars
}

test "all ten levels can be won with the mouse, one after another" {
  set_time_limit(3m)
  tab = open_game()
  for i, level in levels {
    expect title(tab) == "{i + 1}. {level.title}"
    cast_at(tab, level, level.solution)
    expect tab.is_visible(role(:img, "3 of 3 stars"))
    expect banner(tab)[0] == if i < 9 { "Everyone is ashore" } else { "Ummock sits down at last" }
    tab.click("Sail on")
  }

  expect title(tab) == "Uncharted Sea 1"
}

test "a wasteful win earns fewer stars, and takes no more casts" {
  tab = open_game()
  waste_cast(tab)
  point_at(tab, 63, 0)
  click(tab, times: 5)
  expect banner(tab) == ["Everyone is ashore", "You took 4 casts, and par is 3."]
  expect tab.count(css(".banner .earned")) == 2
  expect (stars_on_chart(tab, 1), stars_on_chart(tab, 2)) == (2, 0)
  tab.click("Play again")
  expect casts_left(tab) == "6 casts left" and banner(tab).is_empty()
}

test "running out of casts offers a way back" {
  set_time_limit(2m)
  tab = open_game()
  cast_at(tab, levels[0], [0, 1, 2, 3, 4, 5])
  expect banner(tab) == ["Out of casts", "1 boat is still waiting."]
  expect stars_on_chart(tab, 1) == 0
  tab.click("Take one back")
  expect casts_left(tab) == "1 cast left"
  waste_cast(tab)
  tab.click("Try again")
  expect casts_left(tab) == "6 casts left"
}

test "a reload keeps the level, its casts and their undo" {
  set_time_limit(2m)
  tab = open_game()
  choose_level(tab, "2. The Needle")
  cast_at(tab, levels[1], levels[1].solution[..3])
  tab.click("Undo")
  tab.reload()
  expect (title(tab), casts_left(tab)) == ("2. The Needle", "6 casts left")
  tab.click("Undo")
  tab.click("Undo")
  expect casts_left(tab) == "8 casts left" and tab.is_disabled("Undo")
}

test "a reload keeps a winning cast that was redone, and taking one back keeps its stars" {
  set_time_limit(2m)
  tab = open_game()
  cast_at(tab, levels[0], levels[0].solution)
  tab.click("Undo")
  tab.reload()
  expect (banner(tab).size, stars_on_chart(tab, 1)) == (0, 3)
  point_at(tab, 63, 2)
  click(tab)
  tab.click("Undo")
  tab.click("Redo")
  tab.reload()
  expect banner(tab) == ["Everyone is ashore", "You took 3 casts, and par is 3."]
}

test "choosing the same level keeps its casts, and Undo doesn't reach into another" {
  tab = open_game()
  waste_cast(tab)
  choose_level(tab, "1. First Bite")
  expect casts_left(tab) == "5 casts left"
  choose_level(tab, "10. Somewhere to Sit")
  expect casts_left(tab) == "16 casts left" and tab.is_disabled("Undo")
  expect tab.count(css(".boat")) == 4
}

test "two tabs play their own voyages, and keep each other's stars" {
  set_time_limit(2m)
  first = open_game()
  second = open_game()
  choose_level(second, "3. The Drowned Wood")
  cast_at(first, levels[0], levels[0].solution)
  cast_at(second, levels[2], levels[2].solution)
  expect title(first) == "1. First Bite"
  expect (stars_on_chart(first, 1), stars_on_chart(first, 3)) == (3, 3)
}

test "a voyage is still there after a look at another level" {
  tab = open_game()
  waste_cast(tab)
  choose_level(tab, "2. The Needle")
  choose_level(tab, "1. First Bite")
  expect casts_left(tab) == "5 casts left"
}

test "a cast in one tab doesn't erase the voyage in another" {
  set_time_limit(2m)
  first = open_game()
  second = open_game()
  choose_level(first, "10. Somewhere to Sit")
  cast_at(first, levels[9], levels[9].solution[..3])
  waste_cast(second)
  first.reload()
  choose_level(first, "10. Somewhere to Sit")
  expect casts_left(first) == "13 casts left"
}

test "starting over with nothing cast doesn't erase what another tab has cast" {
  first = open_game()
  second = open_game()
  waste_cast(first)
  second.press("r")
  first.reload()
  expect casts_left(first) == "5 casts left"
}

test "choosing the level again when it's out of casts can be undone" {
  set_time_limit(2m)
  tab = open_game()
  cast_at(tab, levels[0], [63, 0, 1, 2, 3, 4])
  choose_level(tab, "1. First Bite")
  expect casts_left(tab) == "6 casts left"
  tab.press("z")
  expect casts_left(tab) == "0 casts left"
}

test "a save that the first release wrote still opens where it left off" {
  tab = open_game()
  save = `{"waters":{"charted":2},"casts":[73,41,41],"best":[[1,4]]}`
  tab.store(:local, "logbook", save)
  tab.reload()
  expect (title(tab), casts_left(tab)) == ("2. The Needle", "5 casts left")
  expect tab.texts(css(".crew-1 .tally")) == ["has 2", "has 1"]
  expect stars_on_chart(tab, 1) == 2
}

test "an unfinished sea from the first release's save is on the chart until it's won" {
  set_time_limit(2m)
  tab = open_game()
  level = uncharted_level(7)
  save = `{"waters":{"uncharted":7},"casts":[CAST],"best":[]}`
  tab.store(:local, "logbook", save.replace("CAST", "{level.solution[0]}"))
  tab.reload()
  choose_level(tab, "1. First Bite")
  tab.reload()
  choose_level(tab, "Uncharted Sea 7")
  expect (title(tab), casts_left(tab)) == ("Uncharted Sea 7", "8 casts left")
  tab.click("Undo")
  cast_at(tab, level, level.solution)
  tab.click("Sail on")
  tab.click("Levels")
  expect tab.texts(css(".level-title"))[10..] == ["Uncharted waters"]
}

test "a win from the first release's save isn't kept as an unfinished voyage" {
  tab = open_game()
  tab.store(:local, "logbook", `{"waters":{"charted":1},"casts":[63,63,63],"best":[[1,3]]}`)
  tab.reload()
  for _ in 0..2 {
    choose_level(tab, "2. The Needle")
    choose_level(tab, "1. First Bite")
  }

  expect (casts_left(tab), stars_on_chart(tab, 1)) == ("6 casts left", 3)
}

test "a level picks up from casts that this tab hasn't yet heard of" {
  tab = open_game()
  tab.store(:local, "logbook", `{"waters":{"charted":2},"casts":[73,41]}`, is_heard: false)
  choose_level(tab, "2. The Needle")
  expect casts_left(tab) == "6 casts left"
}

test "a damaged save starts a new game" {
  tab = open_game()
  tab.store(:local, "logbook", each("\{", `{"casts": [500]}`, `{"waters": {"charted": 11}}`))
  tab.reload()
  expect (title(tab), casts_left(tab)) == ("1. First Bite", "6 casts left")
}

test "an uncharted sea outlasts a reload, and leads on to the next" {
  set_time_limit(2m)
  tab = open_game()
  choose_level(tab, "Uncharted waters")
  number = title(tab).strip_prefix("Uncharted Sea ")?.to_int() else panic("no number")
  level = uncharted_level(SeaNumber(number))
  tab.reload()
  tab.click("Hint")
  expect tab.texts(css(".hint")) == ["Ummock has his eye on the ringed tile."]
  cast_at(tab, level, level.solution)
  tab.click("Sail on")
  expect title(tab) == "Uncharted Sea {number + 1}"
}

test "sound stays off once it's turned off" {
  tab = open_game()
  expect tab.attribute("Sound", "aria-pressed") == "true"
  tab.click("Sound")
  tab.reload()
  expect tab.attribute("Sound", "aria-pressed") == "false"
}

test "the page outlasts random use" {
  set_time_limit(2m)
  tab = open_game()
  tab.run_random_steps(60)
  expect tab.count(css("canvas")) == 1
}
