import test_tabs { BoundingBox, BrowserTab, css, open_blank_tab, wait }
import ./picture/layout { tile_under }
import ./player {
  camera_of, cast_at, casts_left, choose_level, click, open_game, open_on_phone, point_afresh,
  point_at, readout, resume, saved, sea, spot, touch,
}
import ./rules/campaign { levels }
import ./rules/hex { middle }
import ./rules/logbook { Logbook, Waters }
import ./rules/voyage { Level, Voyage }

with test_tabs

test "pointing says what a cast would do, and clicking does it" {
  tab = open_game()
  point_at(tab, 63, 0)

  // The bank is 19 tiles. Of the 18 round it, one is already higher, and one has no slope above it.
  expect readout(tab) == "Sand at 0, under the sea | Lifts 35 tiles, 1 out of the water."
  expect casts_left(tab) == "6 casts left"
  click(tab)
  expect casts_left(tab) == "5 casts left"
  expect tab.texts(css(".casts p")) == ["5 casts left · par 3"]
  expect tab.count(css(".floats .spent")) == 1
  expect readout(tab).starts_with("Sand at 1, dry")
}

// A spot at the front of the middle tile, which its neighbor covers after two hauls.
fn near_edge(tab: BrowserTab) -> Point { spot(tab, 63, 0).toward(spot(tab, 76, -1), 0.4) }

test "the hook stays on its tile while the land rises under a resting mouse" {
  tab = open_game()
  point = near_edge(tab)
  tab.point_at(sea, point.x, point.y)
  click(tab, times: 3)
  expect tab.is_visible("You took 3 casts, and par is 3.")
}

test "the hook stays on its tile under a finger that taps one spot" {
  tab = open_blank_tab()
  tab.add_touch_screen()
  tab.visit("/")
  point = near_edge(tab)
  for _ in 0..4 { touch(tab, point) }

  expect tab.is_visible("You took 3 casts, and par is 3.")
}

test "a tap that corrects a near miss aims, and doesn't haul the tile that was missed" {
  tab = open_on_phone(360, 700)
  touch(tab, near_edge(tab))
  touch(tab, spot(tab, 76, -1))
  expect casts_left(tab) == "6 casts left"
  expect readout(tab).starts_with("Sand at −1")
}

test "a click hauls the tile under the mouse, after the keys have moved the hook away" {
  tab = open_game()
  point_at(tab, 63, 0)
  click(tab)
  for _ in 0..4 { tab.press("left") }
  click(tab)
  expect saved(tab).casts == [middle, middle]
}

test "a click hauls the tile that's forecast, after Undo has lowered it under the mouse" {
  tab = open_game()
  cast_at(tab, levels[0], [middle, middle])
  far_corner = spot(tab, 63, 2).plus(0.0, -20.0)
  point_afresh(tab, far_corner)
  tab.press("z")
  tab.press("z")
  expect readout(tab).starts_with("Sand at 0")
  click(tab)
  expect saved(tab).casts == [middle]
}

test "a finger hauls only a tile that it has tapped twice running, however close the taps are" {
  set_time_limit(3m)
  tab = open_on_phone(360, 700)

  // The seabed is flat between 109 and these neighbors, so they meet halfway between their middles.
  missed = spot(tab, 109, -3)
  for tile in [108, 110, 117, 118] {
    wanted = spot(tab, tile, -3)
    for share in [0.55, 1.0] {
      touch(tab, missed.toward(wanted, 0.45))
      touch(tab, missed.toward(wanted, share))
      expect casts_left(tab) == "6 casts left"
      touch(tab, wanted)
      expect saved(tab).casts == [tile]
      tab.click("Undo")
    }
  }
}

test "a click hauls the tile that the mouse chose, whatever key was pressed in between" {
  set_time_limit(3m)
  has_clicked = each(false, true)
  tab = open_game()
  choose_level(tab, "3. The Drowned Wood")
  for edge in [-20.0, 14.0] {
    for key in ["enter", "z", "y", "r", "left"] {
      // This leaves the middle tile at height 0, with a cast to undo and one to redo.
      tab.press("r")
      cast_at(tab, levels[2], [middle, middle])
      tab.press("z")
      point = spot(tab, 63, 0).plus(0.0, edge)
      point_afresh(tab, point)
      if has_clicked { click(tab) }
      tab.press(key)
      before = saved(tab).casts
      click(tab)

      // Once an arrow has taken the hook away, the mouse chooses again, from what's there now.
      chosen = if key == "left" { tile_at_point(tab, levels[2], before, point) } else { middle }
      expect saved(tab).casts == before + [chosen]
    }
  }
}

fn tile_at_point(tab: BrowserTab, level: Level, casts: [Tile], point: Point) -> Tile {
  in_picture = camera_of(tab).to_picture(point.x, point.y)
  tile_under(Voyage.replay(level, casts).coast.seabed, in_picture) else panic("That's the sky.")
}

test "a click on the sky, a right click and a drag cast nothing" {
  tab = open_game()
  tab.point_at(sea, 400.0, 20.0)
  click(tab)
  tab.right_click(sea)
  point_at(tab, 63, 0)
  tab.pointer_down()
  point_at(tab, 65, -2)
  tab.pointer_up()
  expect casts_left(tab) == "6 casts left"
}

test "a cast that would beach the rim says so, and costs nothing" {
  tab = open_game()
  point_at(tab, 69, -3)
  click(tab, times: 4)
  expect casts_left(tab) == "3 casts left"
  expect readout(tab)
    == "Sand at 0, under the sea | That would beach the outer ring, where the boats wait."
}

test "a finger aims with one tap and hauls with the next, unless it's interrupted" {
  tab = open_blank_tab()
  tab.add_touch_screen()
  tab.visit("/")
  point = spot(tab, 63, 0)
  touch(tab, point)
  expect readout(tab).starts_with("Sand at 0")
  tab.finger_down(sea, point.x, point.y)
  tab.cancel_touch()
  expect casts_left(tab) == "6 casts left"
  tab.finger_down(sea, point.x + 5.0, point.y)
  tab.finger_up()
  expect casts_left(tab) == "5 casts left"
}

// A browser sends no click for the second half of a double tap, so these taps are further apart.
fn haul_slowly(tab: BrowserTab, point: Point) {
  for _ in 0..2 {
    touch(tab, point)
    wait(600ms)
  }
}

test "the tap that ends a voyage doesn't also press Try again" {
  tab = open_on_phone(740, 300)
  resume(tab, Logbook { casts: [126, 125, 124, 123, 122] })
  haul_slowly(tab, spot(tab, 6, -3))
  expect casts_left(tab) == "0 casts left" and tab.is_visible("Out of casts")
}

// On a screen this small, the banner still comes up over the sea.
test "the tap that ends a voyage doesn't press a button that appears under it" {
  tab = open_on_phone(480, 320)
  resume(tab, Logbook { casts: [126, 125, 124, 123, 122] })
  (canvas, point) = (tab.bounding_box(sea), spot(tab, 92, -3))
  haul_slowly(tab, point)
  expect casts_left(tab) == "0 casts left"
  finger = BoundingBox { x: canvas.x + point.x, y: canvas.y + point.y, width: 1.0, height: 1.0 }
  expect tab.bounding_box("Take one back").overlaps(finger)
}

test "on every charted level, the winning tap makes its cast and does nothing else" {
  set_time_limit(3m)
  tab = open_on_phone(740, 300)
  for i, level in levels {
    (waters, earlier) = (Waters.charted(i + 1), level.solution[..level.par() - 1])
    resume(tab, Logbook { waters, casts: earlier })
    last = level.solution[earlier.size]
    height = Voyage.replay(level, earlier).coast.seabed.heights[last]
    haul_slowly(tab, spot(tab, last, height).plus(0.0, -5.0))
    expect (saved(tab).waters, saved(tab).casts) == (waters, level.solution)
  }
}
