// The steps that a player takes, for the page's tests. A tile is always given by its number.
import json
import test_tabs { BoundingBox, BrowserTab, css, open_blank_tab, wait }
import ./picture/layout { Camera, Point, half_width, top }
import ./rules/hex { Tile }
import ./rules/logbook { Logbook, Visit }
import ./rules/voyage { Level, Voyage }

pub const sea = css("canvas")

pub fn open_game(address: Str = "/", browser: Str = "tab") -> BrowserTab {
  tab = open_blank_tab(browser: browser)
  tab.set_frame_rate(10)
  tab.visit(address)
  tab
}

pub fn open_on_phone(width: Int, height: Int) -> BrowserTab {
  tab = open_blank_tab()
  tab.add_touch_screen()
  tab.resize(width, height)
  tab.set_frame_rate(10)
  tab.visit("/")
  tab
}

pub fn camera_for(canvas: BoundingBox) -> Camera {
  Camera { width: canvas.width, height: canvas.height }
}

pub fn camera_of(tab: BrowserTab) -> Camera { camera_for(tab.bounding_box(sea)) }

// Where on the canvas a tile's top is, when it's at that height.
pub fn spot(tab: BrowserTab, tile: Tile, height: Int) -> Point {
  camera_of(tab).to_canvas(top(tile, F64(height)))
}

pub fn point_at(tab: BrowserTab, tile: Tile, height: Int) {
  point = spot(tab, tile, height)
  tab.point_at(sea, point.x, point.y)
}

// A mouse that hardly moves keeps the tile that it had, even if the land has moved since. So this
// goes by way of a corner of the sky, and the page has to choose a tile again.
pub fn point_afresh(tab: BrowserTab, point: Point) {
  tab.point_at(sea, 1.0, 1.0)
  tab.point_at(sea, point.x, point.y)
}

// Clicks without moving the mouse.
pub fn click(tab: BrowserTab, times: Int = 1) {
  for _ in 0..times {
    tab.pointer_down()
    tab.pointer_up()
  }
}

pub fn touch(tab: BrowserTab, point: Point) {
  tab.finger_down(sea, point.x, point.y)
  tab.finger_up()
}

pub fn storage_of(tab: BrowserTab) -> Map<Text, Text?> {
  Map.of(tab.stored_keys(:local), key => (key, tab.stored(:local, key)))
}

fn visit_keys(tab: BrowserTab) -> List<Text> {
  tab.stored_keys(:local).filter(key => key.starts_with("visit/")).sorted()
}

// The logbook that the page would open with.
pub fn saved(tab: BrowserTab) -> Logbook {
  visits = visit_keys(tab).map(key => json.decode<Visit>(tab.stored(:local, key) else ""))
  text = tab.stored(:local, "logbook")
  if text is none and visits.is_empty() { panic("Nothing is saved.") }
  json.decode<Logbook>(text else "\{}").after(visits)
}

pub fn resume(tab: BrowserTab, logbook: Logbook) {
  for key in visit_keys(tab) { tab.store(:local, key, none) }
  tab.store(:local, "logbook", json.encode(logbook))
  tab.reload()
}

pub fn casts_left(tab: BrowserTab) -> Text { tab.texts(css(".casts strong")).join("") }

pub fn title(tab: BrowserTab) -> Text { tab.texts(css(".heading h2")).join("") }

pub fn readout(tab: BrowserTab) -> Text { tab.texts(css(".readout > *")).join(" | ") }

pub fn banner_text(tab: BrowserTab) -> List<Text> { tab.texts(css(".banner :is(h2, p)")) }

pub fn is_pressed(tab: BrowserTab, button: Str) -> Bool {
  tab.attribute(button, "aria-pressed") == "true"
}

pub fn choose_level(tab: BrowserTab, title: Str) {
  tab.click("Levels")
  tab.click(css(".level-title", text: title))
}

// How many stars Levels shows for a charted level.
pub fn stars_of(tab: BrowserTab, number: Int) -> Int {
  tab.click("Levels")
  stars = tab.count(css(".levels button:nth-child({number}) .earned"))
  tab.click("Close")
  stars
}

// Clicks each tile in turn, near its far corner, which nothing can hide.
pub fn cast_at(tab: BrowserTab, level: Level, casts: [Tile]) {
  camera = camera_of(tab)
  var voyage = Voyage(level)
  for tile in casts {
    far_corner = top(tile, F64(voyage.coast.seabed.heights[tile])).plus(0.0, -18.0)
    point_afresh(tab, camera.to_canvas(far_corner))
    click(tab)
    voyage.cast(tile)
  }
}

// Casts at 118, which on level 1 is deep water, far from anything that the boat needs.
pub fn waste_cast(tab: BrowserTab) {
  point_at(tab, 118, -3)
  click(tab)
}

// How high a tile is in the voyage that was saved last.
pub fn height_of(tab: BrowserTab, tile: Tile) -> Int {
  logbook = saved(tab)
  Voyage.replay(logbook.waters.level(), logbook.casts).coast.seabed.heights[tile]
}

// A point on the east side of Hint's ring, if the ring is on this tile.
pub fn ring_spot(tab: BrowserTab, tile: Tile, height: Int) -> Point {
  camera_of(tab).to_canvas(top(tile, F64(height)).plus(half_width * 0.72, 0.0))
}

pub fn is_ringed(tab: BrowserTab, tile: Tile) -> Bool {
  wait(200ms)
  ring = ring_spot(tab, tile, height_of(tab, tile))
  color = tab.color_at(sea, ring.x, ring.y)
  (color.r, color.g, color.b) == (0xff, 0xd2, 0x3f)
}
