// Tabs that save at the same moment. A tab hears of another's save a little late, so two browsers
// stand in for two tabs, until each is told what the other has saved.
import test_tabs { BrowserTab, css }
import ./author { listed }
import ./player { casts_left, choose_level, open_game, resume, saved, title }
import ./rules/logbook { Logbook }
import ./rules/own_sea { OwnSea, crab_sea, renamed }

with test_tabs

fn sea_called(name: Str) -> OwnSea { renamed(crab_sea(), name) }

fn link_to(name: Str) -> Text { "/#sea={sea_called(name).code()}" }

fn storage_of(tab: BrowserTab) -> Map<Text, Text?> {
  Map.of(tab.stored_keys(:local), key => (key, tab.stored(:local, key)))
}

// Runs steps in tabs that start from one logbook, and hear nothing of each other until the end.
// Each then has its own saves first and the others' on top, so they don't all have the same order.
fn at_once(logbook: Logbook, count: Int, steps: fn([BrowserTab])) -> List<BrowserTab> {
  tabs = List.filled_by(count, i => open_game(browser: "tab {i}"))
  for tab in tabs { resume(tab, logbook) }
  before = storage_of(tabs[0])
  steps(tabs)
  afters = tabs.map(tab => storage_of(tab))
  for i, tab in tabs {
    for j, after in afters {
      if i == j { continue }
      for key, text in after {
        if before.get(key) != some(text) { tab.store(:local, key, text) }
      }
    }
  }

  tabs
}

fn own_seas(tab: BrowserTab) -> List<Text> {
  tab.click("Levels")
  titles = listed(tab)
  tab.click("Close")
  titles.sorted()
}

test "five links that load together each play their sea, and all are listed once" {
  set_time_limit(3m)
  var logbook = Logbook {}
  logbook.record(:charted(1), [63, 63, 63], true)
  logbook.record(:charted(2), [73], false)
  names: List<Text> = ["Sea A", "Sea B", "Sea C", "Sea D", "Sea E"]
  tabs = at_once(logbook, 5, all => for i, tab in all { tab.visit(link_to(names[i])) })
  for i, tab in tabs {
    expect (title(tab), casts_left(tab)) == (names[i], "6 casts left")
    expect own_seas(tab) == names
    tab.close()
  }

  again = open_game(browser: "tab 0")
  expect own_seas(again) == names and saved(again).stars(1) == 3
  choose_level(again, "2. The Needle")
  expect casts_left(again) == "7 casts left"
}

test "a sea whose link loaded together with another's stays removed" {
  set_time_limit(2m)
  second = at_once(Logbook {}, 2, tabs => {
    tabs[0].visit(link_to("Sea A"))
    tabs[1].visit(link_to("Sea B"))
  })[1]

  expect own_seas(second) == ["Sea A", "Sea B"]
  first = open_game(link_to("Sea A"), browser: "tab 1")
  second.click("Levels")
  second.click("Remove Sea A")
  second.click(css("dialog.confirm button", text: "Remove"))
  expect (title(first), title(second)) == ("1. First Bite", "Sea B")
  for tab in [first, second] {
    tab.reload()
    expect own_seas(tab) == ["Sea B"]
  }
}
