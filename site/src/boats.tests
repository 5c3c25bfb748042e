import test_tabs { css }
import ./player { cast_at, choose_level, click, open_game, open_on_phone, point_at }
import ./rules/campaign { levels }

with test_tabs

test "a card ticks off needs and counts the island as it grows" {
  tab = open_game()
  expect tab.texts(css(".need"))
    == ["A beach: a shore of sand", "Room: an island of 12 tiles or more"]
  expect tab.count(css(".met")) == 0 and tab.count(css(".tally")) == 0
  point_at(tab, 63, 0)
  click(tab, times: 2)
  expect tab.texts(css(".met strong")) == ["A beach:"]
  expect tab.texts(css(".tally")) == ["has 7"] and tab.texts(css(".state")) == ["Waiting"]

  // The third ring would make 19, but the forest's clay leaves one tile behind.
  click(tab)
  expect tab.texts(css(".met strong")) == ["A beach:", "Room:"]
  expect tab.texts(css(".tally")) == ["has 18"] and tab.texts(css(".state")) == ["Settled"]
  tab.click("Undo")
  expect tab.texts(css(".state")) == ["Waiting"]
}

test "each of several cards is measured against its own shore" {
  tab = open_game()
  choose_level(tab, "10. Somewhere to Sit")
  cast_at(tab, levels[9], levels[9].solution[..8])
  expect tab.texts(css(".state")) == ["Settled", "Waiting", "Settled", "Waiting"]
  expect tab.texts(css(".crew-1 .tally")) == ["has 5", "has 24", "has 4"]
  expect tab.texts(css(".crew-2 .met strong")) == ["A beach:"]
  expect tab.texts(css(".crew-4 .met strong")) == ["Quiet:"]
  expect tab.texts(css(".crew-4 .tally")) == ["has 1"]
}

test "a phone that's held sideways has room for a boat's card" {
  tab = open_on_phone(844, 340)
  choose_level(tab, "10. Somewhere to Sit")
  expect tab.bounding_box(css(".log")).height >= tab.bounding_box(css(".crew-1")).height
}

test "on a screen of any shape, each card can be scrolled wholly into view" {
  set_time_limit(3m)
  tab = open_on_phone(390, 800)
  choose_level(tab, "10. Somewhere to Sit")

  // These include both sides of each size at which the layout changes.
  screens = [
    (320, 568), (568, 320), (577, 300), (740, 300), (844, 340), (900, 480), (900, 481), (800, 900),
    (801, 900), (1280, 600),
  ]
  for (width, height) in screens {
    tab.resize(width, height)
    for crew in 1..=4 {
      card = css(".crew-{crew}")
      tab.hover(card)
      (box, log) = (tab.bounding_box(card), tab.bounding_box(css(".log")))
      tools = tab.bounding_box(css(".tools"))
      (top, bottom) = (box.y + 1.0, box.y + box.height - 1.0)
      expect max(log.y, 0.0) <= top and bottom <= min(log.y + log.height, F64(height))
      expect bottom <= tools.y or tools.y + tools.height <= top
    }
  }
}
