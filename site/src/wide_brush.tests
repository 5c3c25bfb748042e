// Charting with Wide on.
import test_tabs { BrowserTab, css }
import ./author { aim_at, chart_blank, progress, saved_draft, use, without_host }
import ./player {
  cast_at, casts_left, choose_level, click, is_pressed, open_game, open_on_phone, readout, saved,
  spot, touch,
}
import ./rules/draft { Draft }
import ./rules/hex { Tile }
import ./rules/need { Landing }
import ./rules/samples { crab_island, tiles_of }
import ./rules/voyage { Voyage }

with test_tabs

const middle_patch: List<Tile> = [50, 51, 62, 63, 64, 75, 76]

fn is_wide(tab: BrowserTab) -> Bool { is_pressed(tab, "Wide") }

fn chart_wide() -> BrowserTab {
  tab = open_game()
  chart_blank(tab)
  tab.click("Wide")
  tab
}

fn put_boat(tab: BrowserTab, shore: Str, room: Int) {
  use(tab, "Boats", 123)
  tab.type("Need 1", shore)
  tab.type("Need 2", "Room")
  tab.type("Number for need 2", "{room}")
  tab.click("Save")
}

test "one click lays seven tiles, and one Undo takes them all back" {
  set_time_limit(2m)
  tab = chart_wide()
  expect tab.is_disabled("Undo")
  tab.click("Rock")
  aim_at(tab, 63)
  expect readout(tab) == "Sand at −3, under the sea | Makes each of 7 tiles rock."
  click(tab)
  laid = saved_draft(tab)
  expect tiles_of(laid, :rock) == middle_patch and tiles_of(laid, :sand).size == 120
  expect readout(tab) == "Rock at −3, under the sea | Makes each of 7 tiles rock."
  tab.click("Undo")
  expect saved_draft(tab) == Draft.blank() and tab.is_disabled("Undo")
  tab.click("Redo")
  expect saved_draft(tab) == laid
}

test "the brush leaves out the outer ring, and is refused on it" {
  set_time_limit(2m)
  tab = chart_wide()
  use(tab, "Clay", 8)
  expect readout(tab).ends_with("| Makes each of 4 tiles clay.")
  laid = saved_draft(tab)
  expect tiles_of(laid, :clay) == [8, 9, 16, 17] and tiles_of(laid, :sand).size == 123
  aim_at(tab, 10)
  expect readout(tab).ends_with("| Makes each of 5 tiles clay.")
  use(tab, "Clay", 0)
  expect readout(tab).ends_with("| The outer ring has to stay bare sand.")
  expect saved_draft(tab) == laid
}

test "a stroke covers an earlier one, and with Wide off Ground lays one tile" {
  set_time_limit(2m)
  tab = chart_wide()
  use(tab, "Forest", 63)
  use(tab, "Wreck", 64)
  expect tiles_of(saved_draft(tab), :forest) == [50, 62, 75]
  expect tiles_of(saved_draft(tab), :wreck) == [51, 52, 63, 64, 65, 76, 77]
  tab.click("Wide")
  use(tab, "Rock", 64)
  expect readout(tab).ends_with("| Makes it rock.")
  draft = saved_draft(tab)
  expect tiles_of(draft, :rock) == [64] and tiles_of(draft, :forest) == [50, 62, 75]
  expect tiles_of(draft, :wreck) == [51, 52, 63, 65, 76, 77]
}

test "Wide lasts through a try, and only a stroke that changes something drops the solution" {
  set_time_limit(3m)
  tab = chart_wide()
  use(tab, "Raise", 63, times: 3)
  put_boat(tab, "beach", 7)
  expect saved_draft(tab) == crab_island() and crab_island().seabed.heights[62..65] == [-1, 0, -1]
  tab.click("Try it")
  tab.press("g")
  cast_at(tab, crab_island().trial(), [63, 63])
  tab.click("To the draft")
  solved = saved_draft(tab)
  expect is_wide(tab) and progress(tab) == "Par is 2, and the limit is 6."
  use(tab, "Sand", 63)
  expect saved_draft(tab) == solved
  use(tab, "Rock", 63)
  expect progress(tab).starts_with("It has no solution yet.")
  tab.click("Undo")
  expect saved_draft(tab) == solved and is_wide(tab)

  // The sand wasn't a step, so the one before is the boat.
  tab.click("Undo")
  expect saved_draft(tab).boats.is_empty()
}

test "a sea that was laid wide is the same in another browser" {
  set_time_limit(3m)
  author = chart_wide()
  use(author, "Rock", 63)
  use(author, "Raise", 63, times: 6)
  put_boat(author, "cliff", 3)
  trial = saved_draft(author).trial()
  author.click("Try it")
  cast_at(author, trial, [75, 76])
  expect Voyage.replay(trial, [75, 76]).homes == [some(Landing { shore: 63, berth: 62 })]
  author.click("To the draft")
  author.click("Finish")
  link = author.texts(css(".sea-link"))[0]
  tab = open_game(without_host(link), browser: "friend")
  expect tab.texts(css(".casts p")) == ["6 casts left · par 2"]
  :own(sea) = saved(tab).waters else panic("It isn't being played.")
  expect tiles_of(sea.draft, :rock) == middle_patch and sea.draft.seabed == trial.seabed
}

test "a finger aims a stroke with one tap and lays it with the next, and a reload turns Wide off" {
  tab = open_on_phone(390, 800)
  chart_blank(tab)
  for label in ["Wide", "Forest"] { tab.tap(label) }
  touch(tab, spot(tab, 63, -3))
  expect readout(tab).ends_with("| Makes each of 7 tiles a forest on clay.")
  expect saved_draft(tab) == Draft.blank()
  touch(tab, spot(tab, 63, -3))
  expect is_wide(tab)
  tab.reload()
  expect tiles_of(saved_draft(tab), :forest) == middle_patch and not is_wide(tab)
}

test "G switches Wide while charting, but not in play or while a title is being typed" {
  set_time_limit(2m)
  tab = open_game()
  chart_blank(tab)
  for key in ["g", "c", "up", "enter"] { tab.press(key) }
  expect is_wide(tab) and tiles_of(saved_draft(tab), :clay) == middle_patch
  tab.key_down("g")
  tab.key_repeat("g")
  tab.key_up("g")
  expect not is_wide(tab)
  tab.click("Rename")
  tab.press_in("Title", "g")
  tab.click("Cancel")
  expect not is_wide(tab)
  tab.click("How to play")
  expect tab.has_text(css(".shortcuts"), "Switch Wide on or off")
  expect tab.texts(css(".shortcuts kbd")).has("G")
  tab.press("escape")
  choose_level(tab, "1. First Bite")
  tab.press("g")
  expect not tab.is_visible("Wide") and casts_left(tab) == "6 casts left"
  tab.click("Levels")
  tab.click("Go on with “A New Sea”")
  expect not is_wide(tab)
}

test "a new draft begins with Wide off, and one that's kept leaves it on" {
  tab = chart_wide()
  tab.click("Levels")
  tab.click("Begin blank")
  tab.click("Cancel")
  tab.click("Go on with “A New Sea”")
  expect is_wide(tab)
  chart_blank(tab)
  tab.click("Replace")
  expect not is_wide(tab)
}

test "the charting tools fit in three rows, with no label cut off" {
  set_time_limit(2m)
  tab = if each(true, false) { open_on_phone(390, 800) } else { open_game() }
  chart_blank(tab)
  labels = tab.texts(css(".tools button"))
  expect labels.size == 14
  for (width, height) in [(1280, 800), (800, 380), (740, 300), (390, 800)] {
    tab.resize(width, height)
    boxes = labels.map(label => tab.bounding_box(label))
    expect (width, Set.of(boxes.map(box => box.y.round().to_fixed(0))).size) == (width, 3)
    expect boxes.all(box => box.x + box.width <= F64(width) and box.y + box.height <= F64(height))
    expect labels.filter(label => tab.overflows_horizontally(label)) == []
  }
}
