// The steps that the author of a sea takes, for the page's tests.
import json
import test_tabs { BrowserTab, css }
import ./player { click, point_afresh, spot }
import ./rules/draft { Draft }
import ./rules/hex { Tile }
import ./rules/own_sea { OwnSea }
import ./rules/packed { Packed }

pub fn chart_blank(tab: BrowserTab) {
  tab.click("Levels")
  tab.click("Begin blank")
}

// Opens the page on a draft, without making each of its edits.
pub fn resume_draft(tab: BrowserTab, draft: Draft) {
  tab.store(:local, "draft", json.encode(Packed(draft)))
  tab.store(:session, "is-charting", "true")
  tab.reload()
}

pub fn saved_draft(tab: BrowserTab) -> Draft {
  packed = json.decode<Packed>(tab.stored(:local, "draft") else panic("There's no draft."))
  packed.unpack() else panic("The draft can't be read.")
}

pub fn heights(tab: BrowserTab, tiles: [Tile]) -> List<Int> {
  seabed = saved_draft(tab).seabed
  tiles.map(tile => Int(seabed.heights[tile]))
}

pub fn aim_at(tab: BrowserTab, tile: Tile) {
  point_afresh(tab, spot(tab, tile, saved_draft(tab).seabed.heights[tile]))
}

pub fn use(tab: BrowserTab, tool: Str, tile: Tile, times: Int = 1) {
  tab.click(tool)
  aim_at(tab, tile)
  click(tab, times: times)
}

pub fn progress(tab: BrowserTab) -> Text { tab.texts(css(".progress p > *")).join(" ") }

// The titles under "Own seas", while Levels is open.
pub fn listed(tab: BrowserTab) -> List<Text> { tab.texts(css(".own-sea .level-title")) }

// Removes an own sea and says yes to the question, while Levels is open.
pub fn remove_listed(tab: BrowserTab, title: Str) {
  tab.click("Remove {title}")
  tab.click(css("dialog.confirm button", text: "Remove"))
}

// A test can visit only the part of a link that comes after the host.
pub fn without_host(link: Str) -> Text { "/{link.split('/').list()[3..].join("/")}" }

pub fn link_with(code: Str) -> Text { "/#sea={code}" }

pub fn link_for(sea: OwnSea) -> Text { link_with(sea.code()) }
