import ./campaign { levels }
import ./draft { raise }
import ./seabed { Snag }

fn said(tool: Tool, draft: Draft, tile: Tile) -> Text {
  tool.summary(draft, tool.preview(draft, tile))
}

test "aiming says what each tool would do, or why it can't" {
  var draft = Draft.blank()
  draft.shape(:ground(:rock), 63)
  raise(edit draft, 63, 4)
  expect said(:shape(:raise), draft, 63) == "Lifts 19 tiles."
  expect said(:shape(:lower), draft, 62) == "Sinks 2 tiles."
  expect said(:shape(:lower), draft, 0) == "It can't go any deeper."
  expect said(:shape(:ground(:forest)), draft, 63) == "Makes it a forest on clay, and sinks 1 tile."
  expect said(:shape(:ground(:wreck)), draft, 62) == "Makes it a wreck on sand."
  expect said(:shape(:ground(:sand)), draft, 0) == "The outer ring has to stay bare sand."
  expect said(:boats, draft, 0) == "Puts a boat here."
  expect said(:boats, draft, 63) == "Boats wait on the outer ring."
  full = Draft.copy_of(levels[9])
  expect said(:boats, full, 69) == "Edits or removes boat 4."
  expect said(:boats, full, 0) == "A sea has room for only four boats."
}

test "a preview marks just the tiles that the edit then moves" (
  number: u8,
  edits: List<(Shaping, Tile)>,
) {
  var draft = Draft.copy_of(levels[number % 10])
  for (shaping, tile) in edits {
    (before, preview) = (copy draft.seabed.heights, Tool.shape(shaping).preview(draft, tile))
    var refusal: Snag? = none
    draft.shape(shaping, tile) catch snag { refusal = snag }
    after = draft.seabed.heights
    expect preview.snag == refusal
    expect preview.rising == all_tiles.filter(at => after[at] > before[at])
    expect preview.sinking == all_tiles.filter(at => after[at] < before[at])
  }
}
