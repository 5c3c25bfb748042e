import test_tabs { css }
import ./player { click, open_game, point_at }

with test_tabs

test "a card ticks off needs and counts the island as it grows" {
  tab = open_game()
  expect tab.texts(css(".need"))
    == ["A beach: a shore of sand", "Room: an island of 12 tiles or more"]
  expect tab.count(css(".met")) == 0 and tab.count(css(".tally")) == 0
  point_at(tab, 0, 0, 0)
  click(tab, times: 2)
  expect tab.texts(css(".met strong")) == ["A beach:"]
  expect tab.texts(css(".tally")) == ["has 7"] and tab.texts(css(".state")) == ["Waiting"]

  // The third ring would make 19, but the forest's clay leaves one tile behind.
  click(tab)
  expect tab.texts(css(".met strong")) == ["A beach:", "Room:"]
  expect tab.texts(css(".tally")) == ["has 18"] and tab.texts(css(".state")) == ["Settled"]
  tab.click("Undo")
  expect tab.texts(css(".state")) == ["Waiting"]
}

test "the page fits a phone" {
  tab = open_game()
  tab.resize(360, 700)
  expect not tab.overflows_horizontally(css("html"))
  expect tab.bounding_box(css("canvas")).height > 300.0
}
