// Hint on the page: what it says, where its ring is drawn, and aiming while that shows.
import math { tau }
import test_tabs { BrowserTab, TestColor, css, wait }
import ./author { link_for }
import ./picture/layout { Point, half_depth, half_width, tile_under, top }
import ./player {
  camera_of, cast_at, casts_left, choose_level, click, height_of, is_ringed, open_game,
  open_on_phone, point_afresh, point_at, readout, resume, ring_spot, saved, sea, spot, touch,
}
import ./rules/boat { Boat }
import ./rules/campaign { levels }
import ./rules/draft { Draft }
import ./rules/forecast { Forecast }
import ./rules/hex { Tile }
import ./rules/hint { hint_for }
import ./rules/logbook { Logbook }
import ./rules/own_sea { OwnSea }
import ./rules/samples { raise }
import ./rules/voyage { Voyage }

with test_tabs

test "a hint rings a tile, once the casts that it objects to are undone" {
  tab = open_game()
  tab.set_reduced_motion(true)
  ring = ring_spot(tab, 63, 0)
  cast_at(tab, levels[0], [0, 1, 2, 3])
  tab.click("Hint")
  wait(200ms)
  expect readout(tab) == "Ummock would take back 1 cast first."
  expect tab.color_at(sea, ring.x, ring.y).r < 150
  tab.click("Undo")
  wait(200ms)
  expect readout(tab) == "Ummock has his eye on the ringed tile."
  expect tab.color_at(sea, ring.x, ring.y).r == 255
  point_at(tab, 63, 0)
  click(tab)
  expect tab.count(css(".hint")) == 0
}

test "hints finish a player's own way to win, in par" {
  tab = open_game()
  tab.set_reduced_motion(true)
  resume(tab, Logbook { waters: :charted(9), casts: [73, 73, 73, 60] })
  for tile in [26, 27] {
    expect not is_ringed(tab, tile)
    tab.click("Hint")
    expect is_ringed(tab, tile)
    point_at(tab, tile, height_of(tab, tile))
    click(tab)
  }

  expect tab.is_visible("You took 6 casts, and par is 6.")
  expect tab.count(css(".banner .earned")) == 3
}

test "a hint stays up through an Undo, and then rings a cast that wins" {
  tab = open_game()
  tab.set_reduced_motion(true)
  casts: List<Tile> = [73, 73, 73, 60, 26, 126, 125, 124, 123, 122, 121]
  resume(tab, Logbook { waters: :charted(9), casts })
  tab.click("Hint")
  expect readout(tab) == "Ummock would take back 1 cast first." and not is_ringed(tab, 27)
  tab.click("Undo")
  expect readout(tab) == "Ummock has his eye on the ringed tile." and is_ringed(tab, 27)
}

test "a hint follows Start over and its Undo, and goes with a change of level" {
  set_time_limit(2m)
  tab = open_game()
  tab.set_reduced_motion(true)
  cast_at(tab, levels[0], [0, 1, 2, 3, 4])
  tab.click("Hint")
  expect readout(tab) == "Ummock would take back 2 casts first."
  tab.click("Start over")
  expect is_ringed(tab, 63)
  tab.click("Undo")
  expect readout(tab) == "Ummock would take back 2 casts first."
  choose_level(tab, "2. The Needle")
  choose_level(tab, "1. First Bite")
  expect casts_left(tab) == "1 cast left" and tab.count(css(".hint")) == 0
}

test "a hint isn't hidden by the banner in the sky" {
  tab = open_on_phone(1248, 704)
  tab.set_reduced_motion(true)
  resume(tab, Logbook { casts: [0, 1, 2, 3, 4, 5] })
  tab.click("Hint")
  expect not tab.bounding_box(css(".hint")).overlaps(tab.bounding_box(css(".banner")))
}

// The next hint rings 62, which is half hidden by the rock at 74.
const behind_the_rock = Logbook { waters: :charted(9), casts: [74, 74, 48, 73, 60] }

fn ring_middle(tab: BrowserTab) -> Point { spot(tab, 62, 0) }

fn ring_west(tab: BrowserTab) -> Point { ring_middle(tab).toward(spot(tab, 61, 0), 0.2) }

test "two taps on the middle of level 9's last ring win it in par" {
  tab = open_on_phone(390, 800)
  resume(tab, behind_the_rock)
  tab.click("Hint")
  touch(tab, ring_middle(tab))
  expect readout(tab).contains("Rock at 0, under the sea")
  touch(tab, ring_middle(tab))
  expect saved(tab).casts.last() == 62 and tab.is_visible("You took 6 casts, and par is 6.")
}

test "a click on the rock in front hauls the ringed tile, and the rock if there's no ring" {
  (has_hint, hauled) = each((true, 62), (false, 74))
  tab = open_game()
  resume(tab, behind_the_rock)
  if has_hint { tab.click("Hint") }
  point_afresh(tab, ring_west(tab))
  click(tab)
  expect saved(tab).casts.last() == hauled
}

// One cast at the middle brings up a beach, behind a hill of rock.
fn behind_a_hill(peak: Tile, height: Int) -> OwnSea {
  var draft = Draft.blank()
  draft.shape(:ground(:rock), peak, brush: :wide)
  draft.shape(:ground(:sand), 63)
  raise(edit draft, peak, height + 3)
  raise(edit draft, 63, -draft.seabed.heights[63])
  expect draft.put_boat(Boat { crew: "The Bathers", anchorage: 0, needs: [:beach] })
  draft.offer([63])
  OwnSea.of(draft) else panic("It has no solution.")
}

fn points_round(middle: Point, size: F64) -> List<Point> {
  List.filled_by(8, step => {
    angle = (F64(step) + 0.3) * tau / 8.0
    middle.plus(angle.cos() * half_width * size, angle.sin() * half_depth * size)
  })
}

test "all over a ring the hook is on the ringed tile, and round it on whatever shows there" {
  set_time_limit(2m)
  (peak, height) = each((75, 3), (76, 3), (87, 5), (87, 6), (88, 6))
  own = behind_a_hill(peak, height)
  coast = Voyage(own.level()).coast
  ringed = hint_for(Voyage(own.level()))?.tile else panic("There's no hint.")
  tab = open_game(link_for(own))
  tab.set_reduced_motion(true)
  tab.click("Hint")
  wait(200ms)
  camera = camera_of(tab)
  middle = top(ringed, F64(coast.seabed.heights[ringed]))

  // The ring is drawn at 0.72 of the tile's size. A crew's marker may cover one side of it.
  drawn = points_round(middle, 0.72).map(point => camera.to_canvas(point))
  gold = TestColor { r: 0xff, g: 0xd2, b: 0x3f, a: 0xff }
  expect drawn.count(point => tab.color_at(sea, point.x, point.y) == gold) >= 5
  var hidden = 0
  for size in [0.1, 0.4, 0.72, 0.9, 1.3] {
    for point in points_round(middle, size) {
      showing = tile_under(coast.seabed, point) else panic("That's the sky.")
      aimed = if size <= 0.72 { ringed } else { showing }
      if aimed != showing { hidden += 1 }
      point_afresh(tab, camera.to_canvas(point))
      expect readout(tab)
        .ends_with("{coast.describe(aimed)} | {Forecast(coast.seabed, aimed).summary()}")
    }
  }

  expect hidden > 0
}

test "a ring that comes or goes leaves the hook where it is, under a resting mouse" {
  tab = open_game()
  resume(tab, behind_the_rock)
  point_afresh(tab, ring_west(tab))
  tab.press("h")
  click(tab)
  expect saved(tab).casts.last() == 74
  tab.press("z")
  tab.press("h")
  point_afresh(tab, ring_west(tab))
  click(tab)
  tab.press("z")
  click(tab)
  expect saved(tab).casts == behind_the_rock.casts + [62]
}

test "a tap in a ring aims at its tile, though the last tap on that spot chose the rock" {
  tab = open_on_phone(390, 800)
  resume(tab, behind_the_rock)
  touch(tab, ring_west(tab))
  expect readout(tab).starts_with("Rock at 3, dry")
  tab.tap("Hint")
  touch(tab, ring_west(tab))
  expect readout(tab).contains("Rock at 0, under the sea") and saved(tab) == behind_the_rock
}
