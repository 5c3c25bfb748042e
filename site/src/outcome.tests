import test_tabs { BoundingBox, BrowserTab, css }
import ./picture/layout { Camera, Point, half_depth, half_width, top }
import ./player { open_on_phone, resume, saved, sea }
import ./rules/campaign { levels }
import ./rules/hex { all_tiles }
import ./rules/logbook { Logbook }
import ./rules/voyage { Voyage }

with test_tabs

const banner = css(".banner")

// Where the part of the picture that's between two corners is in the window.
fn in_window(canvas: BoundingBox, from: Point, to: Point) -> BoundingBox {
  camera = Camera { width: canvas.width, height: canvas.height }
  (near, far) = (camera.to_canvas(from), camera.to_canvas(to))
  BoundingBox {
    x: canvas.x + near.x,
    y: canvas.y + near.y,
    width: far.x - near.x,
    height: far.y - near.y,
  }
}

fn tile_box(canvas: BoundingBox, at: Point) -> BoundingBox {
  in_window(canvas, at.plus(-half_width, -half_depth), at.plus(half_width, half_depth))
}

// From the pine on his hat to his boots.
fn giant_box(canvas: BoundingBox, seat: Point) -> BoundingBox {
  in_window(canvas, seat.plus(-55.0, -152.0), seat.plus(76.0, 66.0))
}

// Every tile, and the giant if he's seated.
fn what_was_made(tab: BrowserTab) -> List<BoundingBox> {
  canvas = tab.bounding_box(sea)
  voyage = Voyage.replay(saved(tab).waters.level(), saved(tab).casts)
  tops = all_tiles.map(tile => top(tile, F64(voyage.coast.seabed.heights[tile])))
  var boxes = tops.map(at => tile_box(canvas, at))
  if voyage.giants_seat() is some(seat) { boxes.push(giant_box(canvas, tops[seat])) }
  boxes
}

fn is_in_view(box: BoundingBox, width: Int, height: Int) -> Bool {
  box.x >= 0.0
    and box.y >= 0.0
    and box.x + box.width <= F64(width)
    and box.y + box.height <= F64(height)
}

test "on a phone that's held sideways, a win leaves the islands and the giant in view" {
  (number, width, height) = each((10, 800, 380), (2, 740, 300))
  tab = open_on_phone(width, height)
  tab.set_reduced_motion(true)
  resume(tab, Logbook { waters: :charted(number), casts: levels[number - 1].solution })
  (shown, made) = (tab.bounding_box(banner), what_was_made(tab))
  expect made.count(box => box.overlaps(shown)) == 0
  expect (made + tab.bounding_boxes(css(".banner button"))).all(
    box => is_in_view(box, width, height)
  )
}
