// The readout has to stay clear of the heights, whatever it says and on a screen of any shape.
import test_tabs { BrowserTab, css }
import ./author { aim_at, link_for, resume_draft }
import ./player { open_game, open_on_phone, point_at, readout, resume, sea, spot, touch }
import ./rules/draft { Draft }
import ./rules/hex { all_tiles, distance, is_rim }
import ./rules/logbook { Logbook }
import ./rules/samples { largest_sea, raise }

with test_tabs

// A laptop, phones either way up, and both sides of where the layout changes.
const screens = [
  (1280, 800), (390, 800), (740, 300), (800, 380), (900, 480), (900, 481), (320, 568), (568, 320),
  (360, 640), (801, 577), (1248, 704), (1920, 1080),
]

// No height is further north than the northern row's at 0, and none further south than the southern
// row's at −3.
fn is_clear_of_heights(tab: BrowserTab) -> Bool {
  (canvas, box) = (tab.bounding_box(sea), tab.bounding_box(css(".readout")))
  (north, south) = (spot(tab, 3, 0).y - 6.0, spot(tab, 123, -3).y + 20.0)
  box.y + box.height <= canvas.y + north or box.y >= canvas.y + south
}

// On each screen, `fill_readout` aims the hook and checks the words.
fn expect_clear_on_every_screen(tab: BrowserTab, fill_readout: fn()) {
  for (width, height) in screens {
    tab.resize(width, height)
    fill_readout()
    expect (width, height, is_clear_of_heights(tab)) == (width, height, true)
    expect not tab.overflows_horizontally(css("html"))
  }
}

// A hint and a snag make the longest readout.
test "a cast's longest readout lies over no height, nor over the count of casts" {
  set_time_limit(3m)
  is_touch = each(false, true)
  tab = open_on_phone(390, 800)
  resume(tab, Logbook { waters: :charted(10), casts: [69, 69, 69] })
  tab.click("Hint")
  expect_clear_on_every_screen(tab, () => {
    if is_touch {
      // A phone has its shape from the start.
      tab.reload()
      tab.click("Hint")
      touch(tab, spot(tab, 69, 0))
    } else {
      point_at(tab, 69, 0)
    }

    expect readout(tab).starts_with("Ummock") and readout(tab).ends_with("where the boats wait.")
    expect not tab.bounding_box(css(".readout")).overlaps(tab.bounding_box(css(".casts")))
  })
}

test "the largest sea's readout lies over no height, and its 24 casts fit on the screen" {
  set_time_limit(3m)
  tab = open_game(link_for(largest_sea(each("🦀", "W"))))
  tab.click("Hint")
  expect_clear_on_every_screen(tab, () => {
    point_at(tab, 63, 0)
    expect tab.bounding_box(css(".casts")).x >= 0.0
  })
}

test "an edit's readout lies over no height, and its tools fit" {
  set_time_limit(2m)
  tab = open_on_phone(390, 800)
  var wood = Draft.blank()
  wood.shape(:ground(:forest), 63)
  raise(edit wood, 63, 3)
  resume_draft(tab, wood)
  tab.click("Wreck")
  expect_clear_on_every_screen(tab, () => {
    aim_at(tab, 63)
    expect readout(tab).ends_with("Makes it a wreck on sand, and sinks 1 tile.")
  })
}

// A wooded hollow, in a wall of rock that clay can't hold up.
fn crater() -> Draft {
  var draft = Draft.blank()
  for tile in all_tiles.filter(at => not is_rim(at)) { draft.shape(:ground(:rock), tile) }
  draft.shape(:ground(:forest), 63)
  for tile in all_tiles.filter(at => distance(at, 63) == 2) {
    raise(edit draft, tile, 5 - draft.seabed.heights[tile])
  }

  draft
}

test "a wide stroke's long readout lies over no height" {
  set_time_limit(2m)
  tab = open_on_phone(390, 800)
  resume_draft(tab, crater())
  for key in ["g", "f", "up"] { tab.press(key) }
  expect_clear_on_every_screen(tab, () => {
    expect readout(tab)
      == "Clay with a forest at −1, in a lagoon | Makes each of 7 tiles a forest on clay, and sinks 18 tiles."
  })
}
