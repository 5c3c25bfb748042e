// Aiming while Hint's ring shows.
import test_tabs { BrowserTab, wait }
import ./player { click, open_game, open_on_phone, readout, resume, saved, sea, spot, touch }
import ./picture/layout { Point }
import ./rules/logbook { Logbook }

with test_tabs

// The next hint rings 62, which is half hidden by the rock at 74.
const behind_the_rock = Logbook { waters: :charted(9), casts: [74, 74, 48, 73, 60] }

fn ring_middle(tab: BrowserTab) -> Point { spot(tab, -1, 0, 0) }

fn ring_west(tab: BrowserTab) -> Point { ring_middle(tab).toward(spot(tab, -2, 0, 0), 0.2) }

fn move_to(tab: BrowserTab, point: Point) {
  tab.point_at(sea, 1.0, 1.0)
  tab.point_at(sea, point.x, point.y)
}

test "two taps on the middle of level 9's last ring win it in par" {
  tab = open_on_phone(390, 800)
  resume(tab, behind_the_rock)
  tab.click("Hint")
  touch(tab, ring_middle(tab))
  expect readout(tab).contains("Rock at 0, under the sea")
  touch(tab, ring_middle(tab))
  expect saved(tab).casts.last() == 62 and tab.is_visible("You took 6 casts, and par is 6.")
}

test "a click on the rock in front hauls the ringed tile, and the rock if there's no ring" {
  (has_hint, hauled) = each((true, 62), (false, 74))
  tab = open_game()
  resume(tab, behind_the_rock)
  if has_hint { tab.click("Hint") }
  move_to(tab, ring_west(tab))
  click(tab)
  expect saved(tab).casts.last() == hauled
}
