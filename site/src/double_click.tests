import test_tabs { BrowserTab, css, wait }
import ./author { progress, resume_draft, saved_draft }
import ./player {
  casts_left, choose_level, click, open_game, open_on_phone, point_at, resume, storage_of, title,
}
import ./rules/draft { Draft }
import ./rules/logbook { Logbook }
import ./rules/samples { crab_sea, sea_called }

with test_tabs

fn level(name: Str) -> Text { css(".levels button", showing: name) }

fn click_twice(tab: BrowserTab, target: Str, gap: Duration) {
  tab.hover(target)
  click(tab)
  wait(gap)
  click(tab)
}

test "a double-click on a level spends no cast" {
  tab = open_game()
  tab.click("Levels")
  click_twice(tab, level("9. Fire Under Water"), each(120ms, 300ms))
  expect (title(tab), casts_left(tab)) == ("9. Fire Under Water", "11 casts left")
  expect tab.is_disabled("Undo")
}

test "a double-click on Begin blank leaves the draft blank" {
  tab = open_game()
  tab.click("Levels")
  click_twice(tab, "Begin blank", 120ms)
  expect saved_draft(tab) == Draft.blank()
}

test "a double-click on Save or Go on keeps the draft's ground and solution" {
  set_time_limit(2m)
  tab = open_game()
  resume_draft(tab, crab_sea().draft)
  tab.click("Raise")
  tab.click("Rename")
  tab.type("Title", "Crab Key")
  click_twice(tab, "Save", 120ms)
  tab.reload()
  expect saved_draft(tab) == sea_called("Crab Key").draft
  choose_level(tab, "2. The Needle")
  tab.click("Levels")
  click_twice(tab, "Go on with “Crab Key”", 120ms)
  expect title(tab) == "Crab Key" and progress(tab).starts_with("Par is 2")
}

test "moving from a dialog to a tile works at once, and two quick clicks there haul twice" {
  tab = open_game()
  tab.click("Levels")
  tab.hover(level("1. First Bite"))
  click(tab)
  point_at(tab, 63, 0)
  click(tab)
  wait(120ms)
  click(tab)
  expect casts_left(tab) == "4 casts left"
}

// Everything that has buttons, and lies over the page until one of them is pressed.
table Cover     | buttons: Str {
  levels        | "dialog button"
  help          | "dialog button"
  rename        | "dialog button"
  boat          | "dialog button"
  replace_draft | "dialog.confirm button"
  remove_sea    | "dialog.confirm button"
  banner        | ".banner button"
}

fn bring_up(tab: BrowserTab, cover: Cover) {
  var logbook = Logbook { casts: [63, 63, 63], is_won: true }
  logbook.add(sea_called("Sea A"))
  resume(tab, logbook)
  if cover != :banner { resume_draft(tab, crab_sea().draft) }
  match cover {
    :levels => tab.click("Levels")
    :help => tab.click("How to play")
    :rename => tab.click("Rename")
    :boat => tab.click("Edit boat 1")
    :replace_draft => for label in ["Levels", "Begin blank"] { tab.click(label) }
    :remove_sea => for label in ["Levels", "Remove Sea A"] { tab.click(label) }
    :banner => {}
  }

  wait(1s)
}

// Presses whatever is at a point of the window, after a pause. Returns what the page showed and had
// saved just before.
fn press(
  tab: BrowserTab,
  x: F64,
  y: F64,
  is_touch: Bool,
  pause: Duration,
) -> (Text, Map<Text, Text?>) {
  layers = [css("dialog.confirm"), css("dialog"), css("html")]
  top = layers.first_where(layer => tab.count(layer) > 0) else panic("There's no page.")
  box = tab.bounding_box(top)
  if not is_touch { tab.point_at(top, x - box.x, y - box.y) }
  wait(pause)
  before = (tab.screen(), storage_of(tab))
  if is_touch {
    tab.finger_down(top, x - box.x, y - box.y)
    tab.finger_up()
  } else {
    click(tab)
  }

  before
}

test "on every button of every dialog, the second click or tap of a pair changes nothing" {
  set_time_limit(5m)
  cover = each(Cover.all)
  (is_touch, gap, stray) = each((false, 500ms, 3.0), (true, 120ms, 15.0))
  tab = if is_touch { open_on_phone(390, 800) } else { open_game() }
  bring_up(tab, cover)
  labels = tab.texts(css(cover.buttons))
  expect not labels.is_empty()
  for i, label in labels {
    if i > 0 { bring_up(tab, cover) }
    button = css(cover.buttons, text: label)
    tab.focus(button)
    box = tab.bounding_box(button)
    (x, y) = (box.x + box.width / 2.0, box.y + box.height / 2.0)
    _ = press(tab, x, y, is_touch, 0s)
    (screen, storage) = press(tab, x + stray, y, is_touch, gap)
    wait(1s)
    expect (label, tab.screen()) == (label, screen) and storage_of(tab) == storage
  }
}

test "a third quick click is dropped too, and a later one on that spot hauls" {
  tab = open_game()
  tab.click("Levels")
  click_twice(tab, level("9. Fire Under Water"), 400ms)
  wait(400ms)
  click(tab)
  expect casts_left(tab) == "11 casts left"
  wait(700ms)
  click(tab)
  expect casts_left(tab) == "10 casts left"
}

test "a key works at once after a double-click, and so does each quick click on a tool" {
  tab = open_game()
  resume(tab, Logbook { waters: :charted(2), casts: [0, 1, 2, 3] })
  tab.click("Levels")
  click_twice(tab, level("2. The Needle"), 120ms)
  tab.press_in("Undo", "enter")
  expect casts_left(tab) == "5 casts left"
  click_twice(tab, "Undo", 120ms)
  expect casts_left(tab) == "7 casts left"
}
