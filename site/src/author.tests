// The steps that the author of a sea takes, for the page's tests.
import json
import test_tabs { BrowserTab, css }
import ./player { click, open_game, point_at, sea }
import ./rules/draft { Draft }
import ./rules/hex { Tile, hex_of }
import ./rules/packed { Packed }

pub fn chart_blank(tab: BrowserTab) {
  tab.click("Levels")
  tab.click("Begin blank")
}

// Opens the page on a draft, without making each of its edits.
pub fn resume_draft(tab: BrowserTab, draft: Draft) {
  tab.store(:local, "draft", json.encode(Packed(draft)))
  tab.store(:session, "is-charting", "true")
  tab.reload()
}

pub fn saved_draft(tab: BrowserTab) -> Draft {
  packed = json.decode<Packed>(tab.stored(:local, "draft") else panic("There's no draft."))
  packed.unpack() else panic("The draft can't be read.")
}

pub fn aim_at(tab: BrowserTab, tile: Tile) {
  tab.point_at(sea, 1.0, 1.0)
  point_at(tab, hex_of(tile).q, hex_of(tile).r, saved_draft(tab).seabed.heights[tile])
}

pub fn use(tab: BrowserTab, tool: Str, tile: Tile, times: Int = 1) {
  tab.click(tool)
  aim_at(tab, tile)
  click(tab, times: times)
}

pub fn progress(tab: BrowserTab) -> Text { tab.texts(css(".progress p > *")).join(" ") }

// The titles under "Own seas", while Levels is open.
pub fn listed(tab: BrowserTab) -> List<Text> { tab.texts(css(".own-sea .level-title")) }
