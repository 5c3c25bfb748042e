// These read the canvas back, to check that it shows the game as it stands.
import test_tabs { BrowserTab, TestColor, wait }
import ../author { aim_at, resume_draft }
import ../player { camera_of, cast_at, choose_level, click, open_game, point_at, resume, sea }
import ../rules/campaign { levels }
import ../rules/draft { Draft }
import ../rules/hex { middle }
import ../rules/logbook { Logbook }
import ../rules/samples { at, raise }
import ./frames { at_rest }
import ./layout { half_width }

with test_tabs

fn still_game() -> BrowserTab {
  tab = open_game()
  tab.set_reduced_motion(true)
  tab
}

// The color at a point of the picture, in the next frame.
fn color(tab: BrowserTab, point: Point) -> TestColor { colors(tab, [point])[0] }

fn colors(tab: BrowserTab, points: [Point]) -> List<TestColor> {
  wait(150ms)
  camera = camera_of(tab)
  points.map(point => {
    pixel = camera.to_canvas(point)
    tab.color_at(sea, pixel.x, pixel.y)
  })
}

fn is_near(seen: TestColor, hex: Int) -> Bool {
  wanted = rgb(hex)
  (F64(seen.r) - wanted.red).abs()
      + (F64(seen.g) - wanted.green).abs()
      + (F64(seen.b) - wanted.blue).abs()
    < 24.0
}

// A spot on a tile's top that nothing stands on.
fn bare_spot(tile: Tile, height: Int) -> Point { top(tile, F64(height)).plus(-19.0, -6.0) }

test "water darkens with depth, and a haul turns it to sand until it's undone" {
  tab = still_game()
  greens = [0, 1, 2, 3].map(depth => color(tab, bare_spot(middle - depth, -depth)).g)
  expect greens[0] > greens[1] > greens[2] > greens[3]
  cast_at(tab, levels[0], levels[0].solution[..1])
  tab.hover("Undo")
  expect is_near(color(tab, bare_spot(63, 1)), 0xf5dfa6)
  expect color(tab, bare_spot(62, 0)).g == greens[0]
  tab.click("Undo")
  expect color(tab, bare_spot(63, 0)).g == greens[0]
}

test "gold marks just the tiles that would surface" {
  tab = still_game()
  before = colors(tab, [bare_spot(63, 0), bare_spot(62, -1)])
  point_at(tab, 63, 0)
  expect color(tab, bare_spot(63, 0)).r > before[0].r + 30
  expect color(tab, bare_spot(62, -1)) == before[1]
}

// Thin lines need more pixels than usual to show their own color.
fn sharp_game() -> BrowserTab {
  tab = still_game()
  tab.resize(1280, 800, pixel_ratio: 2.0)
  tab
}

test "arrows mark just the tiles that then rise, wet or dry, and are gold on those that surface" {
  set_time_limit(2m)
  tab = sharp_game()
  level = levels[0]
  cast_at(tab, level, [middle])
  tab.hover("Undo")
  before = Voyage.replay(level, [middle]).coast.seabed.heights
  after = Voyage.replay(level, [middle, middle]).coast.seabed.heights
  tips = all_tiles.map(tile => top(tile, F64(before[tile])).plus(0.0, -14.0))
  unmarked = colors(tab, tips)
  point_at(tab, 63, 1)
  marked = colors(tab, tips)
  arrows = all_tiles.filter(tile => marked[tile] != unmarked[tile] and marked[tile].r > 200)
  expect arrows == all_tiles.filter(tile => after[tile] > before[tile])
  expect arrows.filter(tile => is_near(marked[tile], 0xffd23f))
    == all_tiles.filter(tile => (before[tile], after[tile]) == (0, 1))
}

test "aiming Lower marks just the tiles that would sink" {
  set_time_limit(2m)
  tab = sharp_game()
  var draft = Draft.blank()
  raise(edit draft, middle, 4)
  resume_draft(tab, draft)
  tab.click("Lower")
  tips = all_tiles.map(tile => top(tile, F64(draft.seabed.heights[tile])).plus(0.0, -10.5))
  unmarked = colors(tab, tips)
  aim_at(tab, 61)
  marked = colors(tab, tips)
  expect all_tiles.filter(
    tile => marked[tile] != unmarked[tile] and is_near(marked[tile], 0xffffff)
  ) == [61, 62, 63]
}

// The tiles of a blank draft that have a white line along both their west and east sides.
fn outlined(tab: BrowserTab) -> List<Tile> {
  west = colors(tab, all_tiles.map(tile => top(tile, -3.0).plus(-half_width, 0.0)))
  east = colors(tab, all_tiles.map(tile => top(tile, -3.0).plus(half_width, 0.0)))
  all_tiles.filter(tile => is_near(west[tile], 0xffffff) and is_near(east[tile], 0xffffff))
}

test "aiming Ground outlines just the tiles in its brush" {
  set_time_limit(2m)
  tab = sharp_game()
  resume_draft(tab, Draft.blank())
  aims: List<(Str, Tile, List<Tile>)> = [
    ("Rock", 63, [63]),
    ("Wide", 63, [50, 51, 62, 63, 64, 75, 76]),
    ("Sand", 8, [8, 9, 16, 17]),
    ("Clay", 10, [9, 10, 11, 18, 19]),
    ("Clay", 0, []),
    ("Raise", 63, [63]),
  ]
  for (button, tile, brush) in aims {
    tab.click(button)
    aim_at(tab, tile)
    expect outlined(tab) == brush
  }
}

// How many strokes a line down the middle of a tile's number crosses. In any plain font, that's two
// for a 0, one for a 1, and three for a 2.
fn strokes_of_number(tab: BrowserTab, height: Int) -> Int {
  label = top(middle, F64(height)).plus(0.0, 9.5)
  column = colors(tab, List.filled_by(27, i => label.plus(0.0, F64(i - 13) * 0.4)))
  is_inked = column.map(seen => if height > 0 { seen.g < 110 } else { seen.r > 190 })
  List.filled_by(26, i => is_inked[i + 1] and not is_inked[i]).count(begins => begins)
}

test "Heights writes a tile's height on it, and keeps up with the hauls" {
  set_time_limit(2m)
  tab = sharp_game()
  expect strokes_of_number(tab, 0) == 0
  tab.click("Heights")
  for height, strokes in [2, 1, 3] {
    tab.hover("Heights")
    expect strokes_of_number(tab, height) == strokes
    point_at(tab, 63, height)
    click(tab)
  }
}

test "a boat leaves its anchorage, and builds on the nearest beach" {
  tab = still_game()
  anchored_sail = center(123).plus(3.0, -30.0)
  expect is_near(color(tab, anchored_sail), 0xe2492f)
  cast_at(tab, levels[0], levels[0].solution)
  expect not is_near(color(tab, anchored_sail), 0xe2492f)

  // Three beaches are as near as each other, and the western one is first in reading order.
  roof = top(86, 1.0).plus(5.0, -9.0)
  expect is_near(color(tab, roof), 0xe2492f)
}

test "a lagoon turns green as it closes, and a harbor gets an anchor" {
  tab = still_game()
  choose_level(tab, "10. Somewhere to Sit")
  lagoon = center(49).plus(0.0, -6.0)
  expect color(tab, lagoon).g < 180
  cast_at(tab, levels[9], levels[9].solution[..9])
  tab.hover("Undo")
  expect color(tab, lagoon).g > 200
  choose_level(tab, "9. Fire Under Water")
  expect color(tab, center(50)).r > 200 and color(tab, center(51)).r < 150
}

// The colors along a line across the middle of a label.
fn colors_across(tab: BrowserTab, label: Label) -> List<TestColor> {
  colors(tab, List.filled_by(21, i => label.at.plus(F64(i - 10) * 0.08 * label.across, 0.0)))
}

test "with Heights on, every boat shows its number, and the harbor its anchor" {
  tab = sharp_game()
  resume(tab, Logbook { waters: :charted(10), casts: levels[9].solution })
  tab.click("Heights")
  shown = at_rest(
    Voyage.replay(levels[9], levels[9].solution),
    true,
    frame => Labels(frame, camera_of(tab)),
  )
  sails = shown.markers.filter(marker => marker.kind == :sail)
  for crew, crew_color in [0xe2492f, 0x8a4fd0, 0xd6338a, 0x1f8a5b] {
    line = colors_across(tab, sails[crew].label)
    expect is_near(line[0], crew_color) and is_near(line[20], crew_color)
    expect line.any(seen => is_near(seen, 0xffffff))
  }

  expect colors_across(tab, shown.anchors[0]).any(seen => is_near(seen, 0xffffff))
}

// How many CSS pixels lie between the top and the bottom of a label's figure.
fn figure_height(tab: BrowserTab, label: Label, is_inked: fn(TestColor) -> Bool) -> F64 {
  step = label.size / 30.0
  points = List.filled_by(27 * 3, i => {
    label.at.plus(F64(i % 3 - 1) * 3.0 * step, F64(i / 3 - 13) * step)
  })

  seen = colors(tab, points)
  first = seen.find_where(is_inked) else return 0.0
  last = seen.find_last_where(is_inked) else return 0.0
  (points[last].y - points[first].y + step) * camera_of(tab).scale()
}

// In any plain font, a figure in type of 9 pixels is over 6 high.
test "heights and markers are drawn in type of 9 pixels, on a screen of each size" {
  set_time_limit(2m)
  (width, height) = each((390, 800), (740, 300), (800, 380), (1280, 800))
  tab = still_game()
  tab.resize(width, height, pixel_ratio: 2.0)
  voyage = Voyage.replay(levels[9], levels[9].solution[..6])
  resume(tab, Logbook { waters: :charted(10), casts: voyage.casts })
  tab.click("Heights")
  shown = at_rest(voyage, true, frame => Labels(frame, camera_of(tab)))
  expect figure_height(tab, shown.heights[53], seen => seen.r < 150) > 6.0
  for marker in shown.markers {
    label = marker.label
    if marker.kind == :prospect {
      // Its figure is to the left of the question mark.
      figure = Label { ..label, at: label.at.plus(-0.25 * label.size, 0.0) }
      expect figure_height(tab, figure, seen => min(seen.r, seen.g) < 160) > 6.0
    } else {
      expect figure_height(tab, label, seen => min(seen.r, seen.g) > 160) > 6.0
    }
  }
}
