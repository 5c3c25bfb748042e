// The steps that a player takes, for the page's tests.
import json
import test_tabs { BrowserTab, css, open_blank_tab, wait }
import ./picture/layout { Camera, Point, top }
import ./rules/hex { Tile, hex_of }
import ./rules/logbook { Logbook, Visit }
import ./rules/samples { at }
import ./rules/voyage { Level, Voyage }

pub const sea = css("canvas")

pub fn open_game(address: Str = "/", browser: Str = "tab") -> BrowserTab {
  tab = open_blank_tab(browser: browser)
  tab.set_frame_rate(10)
  tab.visit(address)
  tab
}

pub fn open_on_phone(width: Int, height: Int) -> BrowserTab {
  tab = open_blank_tab()
  tab.add_touch_screen()
  tab.resize(width, height)
  tab.set_frame_rate(10)
  tab.visit("/")
  tab
}

// Where on the canvas a tile's top is, when it's at that height.
pub fn spot(tab: BrowserTab, q: Int, r: Int, height: Int) -> Point {
  box = tab.bounding_box(sea)
  Camera { width: box.width, height: box.height }.to_canvas(top(at(q, r), F64(height)))
}

pub fn point_at(tab: BrowserTab, q: Int, r: Int, height: Int) {
  point = spot(tab, q, r, height)
  tab.point_at(sea, point.x, point.y)
}

// Clicks without moving the mouse.
pub fn click(tab: BrowserTab, times: Int = 1) {
  for _ in 0..times {
    tab.pointer_down()
    tab.pointer_up()
  }
}

pub fn touch(tab: BrowserTab, point: Point) {
  tab.finger_down(sea, point.x, point.y)
  tab.finger_up()
}

pub fn storage_of(tab: BrowserTab) -> Map<Text, Text?> {
  Map.of(tab.stored_keys(:local), key => (key, tab.stored(:local, key)))
}

fn visit_keys(tab: BrowserTab) -> List<Text> {
  tab.stored_keys(:local).filter(key => key.starts_with("visit/")).sorted()
}

// The logbook that the page would open with.
pub fn saved(tab: BrowserTab) -> Logbook {
  visits = visit_keys(tab).map(key => json.decode<Visit>(tab.stored(:local, key) else ""))
  text = tab.stored(:local, "logbook")
  if text is none and visits.is_empty() { panic("Nothing is saved.") }
  json.decode<Logbook>(text else "\{}").after(visits)
}

pub fn resume(tab: BrowserTab, logbook: Logbook) {
  for key in visit_keys(tab) { tab.store(:local, key, none) }
  tab.store(:local, "logbook", json.encode(logbook))
  tab.reload()
}

pub fn casts_left(tab: BrowserTab) -> Text { tab.texts(css(".casts strong")).join("") }

pub fn title(tab: BrowserTab) -> Text { tab.texts(css(".heading h2")).join("") }

pub fn readout(tab: BrowserTab) -> Text { tab.texts(css(".readout > *")).join(" | ") }

pub fn choose_level(tab: BrowserTab, title: Str) {
  tab.click("Levels")
  tab.click(css(".level-title", text: title))
}

// Clicks each tile in turn, near its far corner, which nothing can hide.
pub fn cast_at(tab: BrowserTab, level: Level, casts: [Tile]) {
  box = tab.bounding_box(sea)
  camera = Camera { width: box.width, height: box.height }
  var voyage = Voyage(level)
  for tile in casts {
    point = camera.to_canvas(top(tile, F64(voyage.coast.seabed.heights[tile])).plus(0.0, -18.0))
    tab.point_at(sea, 1.0, 1.0)
    tab.point_at(sea, point.x, point.y)
    click(tab)
    voyage.cast(tile)
  }
}

// A laptop, phones either way up, and both sides of where the layout changes.
pub const readout_screens = [
  (1280, 800), (390, 800), (740, 300), (800, 380), (900, 480), (900, 481), (320, 568), (568, 320),
  (360, 640), (801, 577), (1248, 704), (1920, 1080),
]

// No height is further north than the northern row's at 0, and none further south than the southern
// row's at −3.
pub fn is_readout_clear(tab: BrowserTab) -> Bool {
  (canvas, box) = (tab.bounding_box(sea), tab.bounding_box(css(".readout")))
  (north, south) = (spot(tab, 3, -6, 0).y - 6.0, spot(tab, -3, 6, -3).y + 20.0)
  box.y + box.height <= canvas.y + north or box.y >= canvas.y + south
}

// How high a tile is in the voyage that was saved last.
pub fn height_of(tab: BrowserTab, tile: Tile) -> Int {
  logbook = saved(tab)
  Voyage.replay(logbook.waters.level(), logbook.casts).coast.seabed.heights[tile]
}

pub fn is_ringed(tab: BrowserTab, tile: Tile) -> Bool {
  wait(200ms)
  tile_width = spot(tab, 1, 0, 0).distance(spot(tab, 0, 0, 0))
  ring =
    spot(tab, hex_of(tile).q, hex_of(tile).r, height_of(tab, tile)).plus(tile_width * 0.36, 0.0)
  color = tab.color_at(sea, ring.x, ring.y)
  (color.r, color.g, color.b) == (0xff, 0xd2, 0x3f)
}
