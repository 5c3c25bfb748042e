import test_tabs { css, role }
import ./player { banner_text, cast_at, choose_level, open_game, title }
import ./rules/campaign { levels }
import ./rules/uncharted { SeaNumber, uncharted_level }

with test_tabs

test "all ten levels can be won with the mouse, one after another" {
  set_time_limit(3m)
  tab = open_game()
  for i, level in levels {
    expect title(tab) == "{i + 1}. {level.title}"
    cast_at(tab, level, level.solution)
    expect tab.is_visible(role(:img, "3 of 3 stars"))
    expect banner_text(tab)[0]
      == if i < 9 { "Everyone is ashore" } else { "Ummock sits down at last" }
    tab.click("Sail on")
  }

  expect title(tab) == "Uncharted Sea 1"
}

test "an uncharted sea outlasts a reload, and leads on to the next" {
  set_time_limit(2m)
  tab = open_game()
  choose_level(tab, "Uncharted waters")
  number = title(tab).strip_prefix("Uncharted Sea ")?.to_int() else panic("no number")
  level = uncharted_level(SeaNumber(number))
  tab.reload()
  tab.click("Hint")
  expect tab.texts(css(".hint")) == ["Ummock has his eye on the ringed tile."]
  cast_at(tab, level, level.solution)
  tab.click("Sail on")
  expect title(tab) == "Uncharted Sea {number + 1}"
}

test "sound stays off once it's turned off" {
  tab = open_game()
  expect tab.attribute("Sound", "aria-pressed") == "true"
  tab.click("Sound")
  tab.reload()
  expect tab.attribute("Sound", "aria-pressed") == "false"
}

test "the page fits a phone" {
  tab = open_game()
  tab.resize(360, 700)
  expect not tab.overflows_horizontally(css("html"))
  expect tab.bounding_box(css("canvas")).height > 300.0
}

test "the page outlasts random use" {
  set_time_limit(2m)
  tab = open_game()
  tab.run_random_steps(60)
  expect tab.count(css("canvas")) == 1
}
