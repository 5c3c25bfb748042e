import test_tabs { BoundingBox, BrowserTab, css }
import ./picture/layout { Point, half_depth, half_width, top }
import ./player {
  banner_text, camera_for, cast_at, casts_left, click, open_game, open_on_phone, point_at, resume,
  saved, sea, stars_of, waste_cast,
}
import ./rules/campaign { levels }
import ./rules/hex { all_tiles }
import ./rules/logbook { Logbook }
import ./rules/voyage { Voyage }

with test_tabs

const banner = css(".banner")

test "a wasteful win earns fewer stars, and takes no more casts" {
  tab = open_game()
  waste_cast(tab)
  point_at(tab, 63, 0)
  click(tab, times: 5)
  expect banner_text(tab) == ["Everyone is ashore", "You took 4 casts, and par is 3."]
  expect tab.count(css(".banner .earned")) == 2
  expect (stars_of(tab, 1), stars_of(tab, 2)) == (2, 0)
  tab.click("Play again")
  expect casts_left(tab) == "6 casts left" and banner_text(tab).is_empty()
}

test "running out of casts offers a way back" {
  set_time_limit(2m)
  tab = open_game()
  cast_at(tab, levels[0], [0, 1, 2, 3, 4, 5])
  expect banner_text(tab) == ["Out of casts", "1 boat is still waiting."]
  expect stars_of(tab, 1) == 0
  tab.click("Take one back")
  expect casts_left(tab) == "1 cast left"
  waste_cast(tab)
  tab.click("Try again")
  expect casts_left(tab) == "6 casts left"
}

// Where the part of the picture that's between two corners is in the window.
fn in_window(canvas: BoundingBox, from: Point, to: Point) -> BoundingBox {
  camera = camera_for(canvas)
  (near, far) = (camera.to_canvas(from), camera.to_canvas(to))
  BoundingBox {
    x: canvas.x + near.x,
    y: canvas.y + near.y,
    width: far.x - near.x,
    height: far.y - near.y,
  }
}

fn tile_box(canvas: BoundingBox, at: Point) -> BoundingBox {
  in_window(canvas, at.plus(-half_width, -half_depth), at.plus(half_width, half_depth))
}

// From the pine on his hat to his boots.
fn giant_box(canvas: BoundingBox, seat: Point) -> BoundingBox {
  in_window(canvas, seat.plus(-55.0, -152.0), seat.plus(76.0, 66.0))
}

// Every tile, and the giant if he's seated.
fn what_was_made(tab: BrowserTab) -> List<BoundingBox> {
  canvas = tab.bounding_box(sea)
  voyage = Voyage.replay(saved(tab).waters.level(), saved(tab).casts)
  tops = all_tiles.map(tile => top(tile, F64(voyage.coast.seabed.heights[tile])))
  var boxes = tops.map(at => tile_box(canvas, at))
  if voyage.giants_seat() is some(seat) { boxes.push(giant_box(canvas, tops[seat])) }
  boxes
}

fn is_in_view(box: BoundingBox, width: Int, height: Int) -> Bool {
  box.x >= 0.0
    and box.y >= 0.0
    and box.x + box.width <= F64(width)
    and box.y + box.height <= F64(height)
}

test "on a phone that's held sideways, a win leaves the islands and the giant in view" {
  (number, width, height) = each((10, 800, 380), (2, 740, 300))
  tab = open_on_phone(width, height)
  tab.set_reduced_motion(true)
  resume(tab, Logbook { waters: :charted(number), casts: levels[number - 1].solution })
  (shown, made) = (tab.bounding_box(banner), what_was_made(tab))
  expect made.count(box => box.overlaps(shown)) == 0
  expect (made + tab.bounding_boxes(css(".banner button"))).all(
    box => is_in_view(box, width, height)
  )
}

// All that a voyage on the last level could put in the picture: each tile at the deepest and at the
// highest that it can be hauled to, and the giant on each hill that's high enough for him.
fn what_could_be_made(canvas: BoundingBox) -> List<BoundingBox> {
  var boxes = List<BoundingBox>()
  for tile in all_tiles {
    var seabed = copy levels[9].seabed
    while seabed.snag(tile) is none { seabed.haul(tile) }
    peak = top(tile, F64(seabed.heights[tile]))
    boxes.extend([tile_box(canvas, top(tile, -3.0)), tile_box(canvas, peak)])
    if seabed.heights[tile] >= 5 { boxes.push(giant_box(canvas, peak)) }
  }

  boxes
}

test "either banner is in view and clear of the picture and the tools, however the page is scrolled" {
  set_time_limit(3m)
  ending = each(
    Logbook { waters: :charted(10), casts: levels[9].solution },
    Logbook { waters: :charted(10), casts: all_tiles[..16] },
    // The first level has the longest story, which pushes the rest down a narrow screen.
    Logbook { casts: levels[0].solution },
    Logbook { casts: all_tiles[..6] },
  )
  tab = open_on_phone(390, 800)
  tab.set_reduced_motion(true)
  resume(tab, ending)
  screens = [
    (800, 380), (740, 300), (390, 800), (1280, 800), (577, 300), (900, 480), (900, 481), (801, 900),
    (768, 1024), (1247, 704), (1248, 703), (1248, 704), (1248, 1400), (1920, 1080),
  ]
  for (width, height) in screens {
    tab.resize(width, height)
    for scroll in [-2000.0, 150.0, 2000.0] {
      tab.scroll_by(css(".tools"), 0.0, scroll)
      shown = tab.bounding_box(banner)
      hidden = what_could_be_made(tab.bounding_box(sea)).count(box => box.overlaps(shown))
      expect (width, height, hidden) == (width, height, 0)
      expect not tab.bounding_boxes(css(".tools button")).any(box => box.overlaps(shown))
      for box in tab.bounding_boxes(css(".banner :is(.stars, h2, p, button)")) {
        expect is_in_view(box, width, height)
      }
    }
  }
}
