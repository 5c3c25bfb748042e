// Several tabs, which share the logbook and the draft.
import json
import test_tabs { BrowserTab, open_blank_tab }
import ./author {
  chart_blank, heights, link_for, listed, remove_listed, resume_draft, saved_draft, use,
}
import ./player {
  cast_at, casts_left, choose_level, click, open_game, point_at, resume, saved, stars_of,
  storage_of, title, waste_cast,
}
import ./rules/campaign { levels }
import ./rules/hex { Tile }
import ./rules/logbook { Logbook }
import ./rules/packed { Packed }
import ./rules/samples { crab_island, crab_sea, crabs, playing_crabs, raise, sea_called }

with test_tabs

test "two tabs play their own voyages, and keep each other's stars" {
  set_time_limit(2m)
  first = open_game()
  second = open_game()
  choose_level(second, "3. The Drowned Wood")
  cast_at(first, levels[0], levels[0].solution)
  cast_at(second, levels[2], levels[2].solution)
  expect title(first) == "1. First Bite"
  expect (stars_of(first, 1), stars_of(first, 3)) == (3, 3)
}

test "a cast in one tab doesn't erase the voyage in another" {
  set_time_limit(2m)
  first = open_game()
  second = open_game()
  choose_level(first, "10. Somewhere to Sit")
  cast_at(first, levels[9], levels[9].solution[..3])
  waste_cast(second)
  first.reload()
  choose_level(first, "10. Somewhere to Sit")
  expect casts_left(first) == "13 casts left"
}

test "starting over with nothing cast doesn't erase what another tab has cast" {
  first = open_game()
  second = open_game()
  waste_cast(first)
  second.press("r")
  first.reload()
  expect casts_left(first) == "5 casts left"
}

test "a level picks up from casts that this tab hasn't yet heard of" {
  tab = open_game()
  tab.store(:local, "logbook", `{"waters":{"charted":2},"casts":[73,41]}`, is_heard: false)
  choose_level(tab, "2. The Needle")
  expect casts_left(tab) == "6 casts left"
}

// A tab hears of another's save a little late, so here browsers stand in for tabs that save at the
// same moment. They start from what's `before`, and hear nothing of each other until the end.
// Each then has its own saves first and the others' on top, so they don't all have the same order.
fn at_once(before: Map<Text, Text?>, count: Int, steps: fn([BrowserTab])) -> List<BrowserTab> {
  tabs = List.filled_by(count, i => open_blank_tab(browser: "tab {i}"))
  for tab in tabs {
    for key, text in before { tab.store(:local, key, text) }
    tab.set_frame_rate(10)
    tab.visit("/")
  }

  steps(tabs)
  afters = tabs.map(tab => storage_of(tab))
  for i, tab in tabs {
    for j, after in afters {
      if i == j { continue }
      for key in after.keys() + before.keys() {
        text = after.get(key) else none
        if text != (before.get(key) else none) { tab.store(:local, key, text) }
      }
    }
  }

  tabs
}

fn own_seas(tab: BrowserTab) -> List<Text> {
  tab.click("Levels")
  titles = listed(tab)
  tab.click("Close")
  titles.sorted()
}

test "five links that load together each play their sea, and all are listed once" {
  set_time_limit(3m)
  earlier = open_game()
  cast_at(earlier, levels[0], [63, 63, 63])
  choose_level(earlier, "2. The Needle")
  cast_at(earlier, levels[1], [73])
  names: List<Text> = ["Sea A", "Sea B", "Sea C", "Sea D", "Sea E"]
  tabs = at_once(
    storage_of(earlier),
    5,
    all => for i, tab in all { tab.visit(link_for(sea_called(names[i]))) },
  )
  for i, tab in tabs {
    expect (title(tab), casts_left(tab)) == (names[i], "6 casts left")
    expect own_seas(tab) == names
    tab.close()
  }

  again = open_game(browser: "tab 0")
  expect own_seas(again) == names and saved(again).stars(1) == 3
  choose_level(again, "2. The Needle")
  expect casts_left(again) == "7 casts left"
}

test "a sea whose link loaded together with another's stays removed" {
  set_time_limit(2m)
  second = at_once(Map(), 2, tabs => {
    tabs[0].visit(link_for(sea_called("Sea A")))
    tabs[1].visit(link_for(sea_called("Sea B")))
  })[1]

  expect own_seas(second) == ["Sea A", "Sea B"]
  first = open_game(link_for(sea_called("Sea A")), browser: "tab 1")
  second.click("Levels")
  remove_listed(second, "Sea A")
  expect (title(first), title(second)) == ("1. First Bite", "Sea B")
  for tab in [first, second] {
    tab.reload()
    expect own_seas(tab) == ["Sea B"]
  }
}

// The ways to go somewhere without making a move, and what another tab may be doing meanwhile.
type Going = new_link | listed_link | charted_level | own_sea | same_level
type Doing = link | win | undo | remove | finish

// All that the player would miss: each level's voyage and best result, and whether it's listed.
fn belongings(logbook: Logbook) -> List<(Text, List<Tile>, Int?)> {
  charted = List.filled_by(levels.size, i => {
    (levels[i].title, logbook.casts_to_resume(:charted(i + 1)), logbook.best.get(i + 1))
  })

  own = logbook.own_seas.map((sea, listing) => {
    (Text(sea.draft.title), logbook.casts_to_resume(:own(sea)), listing.best)
  })

  charted + own.sorted_by(row => row.0)
}

test "opening a link or choosing a level loses nothing that another tab saves at that moment" {
  set_time_limit(2m)
  going = each(Going.new_link, :listed_link, :charted_level, :own_sea, :same_level)
  doing = each(Doing.link, :win, :undo, :remove, :finish)

  // Both tabs start on level 2, which is out of casts. Sea B's link has only just been opened.
  spent: List<Tile> = [0, 1, 2, 3, 4, 5, 6, 7]
  var expected = Logbook { casts: [63, 63] }
  expected.add(sea_called("Sea A"))
  expected.record(:own(sea_called("Sea A")), [63, 63], true)
  expected.record(:own(sea_called("Sea A")), [0], false)
  expected.record(:charted(2), spent, false)
  earlier = open_game()
  resume(earlier, expected)
  earlier.visit(link_for(sea_called("Sea B")))
  choose_level(earlier, "2. The Needle")
  expected.add(sea_called("Sea B"))

  tabs = at_once(storage_of(earlier), 2, both => {
    match going {
      :new_link => both[0].visit(link_for(sea_called("Sea C")))
      :listed_link => both[0].visit(link_for(sea_called("Sea B")))
      :charted_level => choose_level(both[0], "1. First Bite")
      :own_sea => choose_level(both[0], "Sea A")
      :same_level => choose_level(both[0], "2. The Needle")
    }

    match doing {
      :link => both[1].visit(link_for(sea_called("Sea D")))
      :win => {
        choose_level(both[1], "1. First Bite")
        point_at(both[1], 63, 2)
        click(both[1])
      }
      :undo => both[1].click("Undo")
      :remove => {
        both[1].click("Levels")
        remove_listed(both[1], "Sea A")
      }
      :finish => {
        resume_draft(both[1], sea_called("Sea E").draft)
        both[1].click("Finish")
      }
    }
  })

  if going == :new_link { expected.add(sea_called("Sea C")) }
  if going == :same_level { expected.record(:charted(2), [], false) }
  match doing {
    :link => expected.add(sea_called("Sea D"))
    :win => expected.record(:charted(1), [63, 63, 63], true)
    :undo => expected.record(:charted(2), spent[..7], false)
    :remove => expected.remove(sea_called("Sea A"))
    :finish => expected.add(sea_called("Sea E"))
  }

  for tab in tabs { expect belongings(saved(tab)) == belongings(expected) }
}

test "choosing a level that's won here picks up the voyage that another tab has saved since" {
  set_time_limit(2m)
  first = open_game()
  cast_at(first, levels[0], [63, 63, 63])
  second = open_game()
  second.click("Play again")
  cast_at(second, levels[0], [63, 63])
  second.close()
  choose_level(first, "1. First Bite")
  expect casts_left(first) == "4 casts left"
  first.reload()
  expect casts_left(first) == "4 casts left"
  point_at(first, 63, 2)
  click(first)
  expect first.is_visible("You took 3 casts, and par is 3.")
}

// How a voyage on level 1 can stand. Each tab has its own first cast, so their voyages differ.
table Standing | casts: List<Tile> {
  fresh        | []
  under_way    | [63]
  out_of_casts | [1, 2, 3, 4, 5]
  won          | [63, 63, 63]
}

fn casts_after(first_cast: Tile, standing: Standing) -> List<Tile> {
  if standing == :fresh { [] } else { [first_cast] + standing.casts }
}

test "choosing the current level picks up another tab's unfinished voyage, or else only ends its own" {
  set_time_limit(2m)
  here = each(Standing.all)
  tab = open_game()
  mine = casts_after(126, here)
  for there in [none] + Standing.all.map(standing => some(standing)) {
    for has_sailed_on in [false, true] {
      var logbook = Logbook {}
      logbook.record(:charted(1), mine, here == :won)
      resume(tab, logbook)
      theirs = there.map(standing => casts_after(125, standing))
      if theirs is some(casts) { logbook.record(:charted(1), casts, there == :won) }
      if has_sailed_on { logbook.record(:charted(2), [73], false) }
      tab.store(:local, "logbook", json.encode(logbook), is_heard: has_sailed_on)

      choose_level(tab, "1. First Bite")
      is_picked_up = there == :under_way or there == :out_of_casts
      shown = if is_picked_up { theirs else [] } else if here == :under_way { mine } else { [] }
      expect (there, casts_left(tab))
        == (there, "{(6 - shown.size).with_noun("cast", "casts")} left")
      if there is none and here == :out_of_casts { logbook.record(:charted(1), [], false) }
      expect belongings(saved(tab)) == belongings(logbook)

      // Undo takes back a voyage that was started over, and otherwise the last cast.
      tab.press("z")
      if not shown.is_empty() {
        expect saved(tab).casts == shown[..shown.size - 1]
      } else if here != :fresh {
        expect saved(tab).casts == mine
      }
    }
  }
}

test "Start over and Play again are moves, so they replace another tab's voyage" {
  (standing, button) = each((Standing.under_way, "Start over"), (:won, "Play again"))
  tab = open_game()
  resume(tab, Logbook { casts: casts_after(126, standing), is_won: standing == :won })
  tab.store(:local, "logbook", json.encode(Logbook { casts: [125] }))
  tab.click(button)
  expect casts_left(tab) == "6 casts left" and saved(tab).casts.is_empty()
}

test "a tab can't bring back a sea that another has removed, or spoil level 1 for it" {
  set_time_limit(2m)
  tab = open_game()
  resume(tab, playing_crabs())
  var removed = playing_crabs()
  removed.remove(crab_sea())
  is_heard = each(true, false)
  tab.store(:local, "logbook", json.encode(removed), is_heard: is_heard)
  if not is_heard { tab.press("z") }
  expect (title(tab), casts_left(tab)) == ("1. First Bite", "5 casts left")
  expect saved(tab) == removed
}

test "two tabs edit one draft, and neither's Undo erases the other's work" {
  set_time_limit(2m)
  first = open_game()
  chart_blank(first)
  use(first, "Raise", 63)
  second = open_game()
  second.click("Levels")
  second.click("Go on with “A New Sea”")
  use(second, "Raise", 0)
  expect first.is_disabled("Undo")
  use(first, "Raise", 126)
  expect heights(first, [0, 63, 126]) == [-2, -2, -2]

  // A tab that was asleep hears of a change only as it makes its own.
  var unheard = saved_draft(first)
  raise(edit unheard, 6, 1)
  first.store(:local, "draft", json.encode(Packed(unheard)), is_heard: false)
  first.press("z")
  expect saved_draft(first) == unheard
}

test "a win on a draft that another tab has since changed isn't its solution" {
  tab = open_game()
  resume_draft(tab, crab_island())
  tab.click("Try it")
  var deeper = crab_island()
  deeper.shape(:lower, 63)
  tab.store(:local, "draft", json.encode(Packed(deeper)), is_heard: each(true, false))
  cast_at(tab, crab_island().trial(), [63, 63])
  expect tab.is_visible("You took 2 casts. It has no solution yet.") and saved_draft(tab) == deeper
}

test "a tab that's trying a draft goes back to its level when another finishes the draft" {
  set_time_limit(2m)
  first = open_game()
  resume(first, Logbook { casts: [63] })
  resume_draft(first, crab_sea().draft)
  first.click("Try it")
  second = open_game()
  second.click("Levels")
  second.click("Go on with “{crabs}”")
  second.click("Finish")
  second.click("Begin blank")
  expect (title(first), casts_left(first)) == ("1. First Bite", "5 casts left")
}
