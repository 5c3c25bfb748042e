// Opening saves that an earlier release wrote, or that are damaged.
import test_tabs { BrowserTab, css }
import ./author { listed, remove_listed }
import ./player { cast_at, casts_left, choose_level, open_game, resume, stars_of, title }
import ./rules/logbook { Logbook }
import ./rules/uncharted { uncharted_level }

with test_tabs

test "a save that the first release wrote still opens where it left off" {
  tab = open_game()
  save = `{"waters":{"charted":2},"casts":[73,41,41],"best":[[1,4]]}`
  tab.store(:local, "logbook", save)
  tab.reload()
  expect (title(tab), casts_left(tab)) == ("2. The Needle", "5 casts left")
  expect tab.texts(css(".crew-1 .tally")) == ["has 2", "has 1"]
  expect stars_of(tab, 1) == 2
}

test "an unfinished sea from the first release's save is under Levels until it's won" {
  set_time_limit(2m)
  tab = open_game()
  level = uncharted_level(7)
  save = `{"waters":{"uncharted":7},"casts":[CAST],"best":[]}`
  tab.store(:local, "logbook", save.replace("CAST", "{level.solution[0]}"))
  tab.reload()
  choose_level(tab, "1. First Bite")
  tab.reload()
  choose_level(tab, "Uncharted Sea 7")
  expect (title(tab), casts_left(tab)) == ("Uncharted Sea 7", "8 casts left")
  tab.click("Undo")
  cast_at(tab, level, level.solution)
  tab.click("Sail on")
  tab.click("Levels")
  expect tab.texts(css(".level-title"))[10..] == ["Uncharted waters"]
}

test "a win from the first release's save isn't kept as an unfinished voyage" {
  tab = open_game()
  tab.store(:local, "logbook", `{"waters":{"charted":1},"casts":[63,63,63],"best":[[1,3]]}`)
  tab.reload()
  for is_shown in [true, false] {
    choose_level(tab, "2. The Needle")
    choose_level(tab, "1. First Bite")
    expect tab.is_visible("Everyone is ashore") == is_shown
  }

  expect (casts_left(tab), stars_of(tab, 1)) == ("6 casts left", 3)
}

// Players have visits like these in their browsers, so they aren't ones to just update.
const released_link_visit = """
  \{"waters":\{"own":\{"title":"TITLE","tiles":"AAAAAAAAAAAAAAAAAAAAAAAAAAAAAAAAAAAAAAAAAAAAAAAAAAABAQEA
  AAAAAAAAAAECAgEAAAAAAAAAAAECAwIBAAAAAAAAAAABAgIBAAAAAAAAAAABAQEAAAAAAAAAAAAAAAAAAAAAAAAAAAAAAAAA
  AAAAAAAAAAAAAAAAAA==","boats":[\{"crew":"The Netmenders","anchorage":123,
  "needs":["beach",\{"room":7}]}],"solution":[63,63]}},"is_by_link":true,"given_up":[]}
  """

const released_choice = `{"waters":{"charted":3},"is_by_link":false,"given_up":[]}`
const released_new_start = `{"waters":{"charted":1},"is_by_link":false,"given_up":[0,1,2,3,4,5]}`

fn reload_after_visits(tab: BrowserTab, visits: [Text]) {
  for i, visit in visits {
    tab.store(:local, "visit/00000000{i + 1}+70f39368-5ab3-4181-83e6-1b332ec71f9b", visit)
  }

  tab.reload()
}

test "links and a choice that an earlier release saved, with no move since, are all kept" {
  tab = open_game()
  links =
    ["Sea A", "Sea B"].map(name => released_link_visit.replace("\n", "").replace("TITLE", name))
  reload_after_visits(tab, links + [released_choice])
  expect title(tab) == "3. The Drowned Wood"
  tab.click("Levels")
  expect listed(tab) == ["Sea B", "Sea A"]
  remove_listed(tab, "Sea A")
  tab.reload()
  tab.click("Levels")
  expect listed(tab) == ["Sea B"]
}

test "a level that was started over by choosing it, in an earlier release, stays started over" {
  tab = open_game()
  resume(tab, Logbook { casts: [0, 1, 2, 3, 4, 5] })
  reload_after_visits(tab, [released_new_start])
  expect casts_left(tab) == "6 casts left"
}

test "a damaged save starts a new game" {
  tab = open_game()
  tab.store(:local, "logbook", each("\{", `{"casts": [500]}`, `{"waters": {"charted": 11}}`))
  tab.reload()
  expect (title(tab), casts_left(tab)) == ("1. First Bite", "6 casts left")
}
