import test_tabs { BrowserTab, css, wait }
import ./author { chart_blank, resume_draft, saved_draft, use }
import ./player { is_pressed, open_game, open_on_phone, readout, spot, touch }
import ./rules/campaign { levels }
import ./rules/draft { Draft }

with test_tabs

fn complaint(tab: BrowserTab) -> Text { tab.texts(css("dialog .danger")).join("") }

test "a boat is put on the outer ring, edited and removed, each in one step" {
  set_time_limit(2m)
  tab = open_game()
  chart_blank(tab)
  use(tab, "Boats", 63)
  expect readout(tab).ends_with("Boats wait on the outer ring.") and not tab.is_visible("Save")
  use(tab, "Boats", 123)
  tab.type("Need 3", "Room")
  tab.type("Number for need 3", "7")
  tab.click("Save")
  placed = Boat { crew: "The Netmenders", anchorage: 123, needs: [:beach, :room(7)] }
  expect saved_draft(tab).boats == [placed]
  use(tab, "Boats", 123)
  tab.type("Crew's name", "漁師たち")
  tab.type("Need 1", "No need")
  tab.click("Save")
  expect tab.texts(css(".boat :is(h3, .need)"))
    == ["漁師たち", "Room: an island of 7 tiles or more"]
  tab.click("Edit boat 1")
  tab.click("Remove boat")
  expect tab.count(css(".boat")) == 0
  tab.click("Undo")
  tab.click("Undo")
  expect saved_draft(tab).boats == [placed]
}

test "a boat's form says what's wrong with it, and Cancel leaves the draft alone" {
  tab = open_game()
  chart_blank(tab)
  use(tab, "Boats", 0)
  tab.type("Need 2", "A beach")
  expect complaint(tab) == "A boat's needs have to be of different kinds."
  tab.type("Need 2", "A hill")
  for number in ["7", "0", ""] {
    tab.type("Number for need 2", number)
    expect complaint(tab).starts_with("A hill's number is 1 to 6") and tab.is_disabled("Save")
  }

  tab.type("Need 1", "No need")
  tab.type("Need 2", "No need")
  expect complaint(tab) == "A boat has one to three needs."
  tab.type("Crew's name", "")
  expect complaint(tab) == "A name has 1 to 30 characters."
  tab.click("Cancel")
  expect saved_draft(tab) == Draft.blank()
}

test "a fifth boat is refused, and saving a boat as it was changes nothing" {
  tab = open_game()
  resume_draft(tab, Draft.copy_of(levels[9]))
  use(tab, "Boats", 0)
  expect readout(tab).ends_with("A sea has room for only four boats.")
    and not tab.is_visible("Save")
  tab.click("Edit boat 1")
  tab.click("Save")
  expect saved_draft(tab).boats == levels[9].boats and tab.is_disabled("Undo")
}

test "the key or the tap that opens a boat's form doesn't also send it" {
  tab = open_on_phone(390, 800)
  chart_blank(tab)
  for key in ["b", "up", "left", "left", "left", "left", "left", "left", "enter"] { tab.press(key) }
  tab.press_in("Crew's name", "enter")
  expect saved_draft(tab).boats.map(boat => boat.anchorage) == [57]
  for _ in 0..2 {
    touch(tab, spot(tab, 123, -3))
    wait(600ms)
  }

  expect tab.value("Crew's name") == "The Potters"
}

test "a title has 1 to 30 characters, and typing it presses no shortcut" {
  tab = open_game()
  chart_blank(tab)
  tab.click("Rename")
  for title in ["", "🦀".repeat(31)] {
    tab.type("Title", title)
    expect complaint(tab) == "A title has 1 to 30 characters." and tab.is_disabled("Save")
  }

  tab.press_in("Title", "l")
  tab.type("Title", "🦀".repeat(30))
  tab.click("Save")
  expect tab.texts(css(".heading h2")) == ["🦀".repeat(30)]
  expect is_pressed(tab, "Raise")
  tab.click("Undo")
  expect tab.texts(css(".heading h2")) == ["A New Sea"]
}
