import ./campaign { levels }
import ./samples { raise }
import ./seabed { Snag }
import ./terrain { Terrain }

fn said(tool: Tool, draft: Draft, tile: Tile, brush: Brush = :narrow) -> Text {
  tool.preview(draft, tile, brush: brush).summary()
}

test "aiming says what each tool would do, or why it can't" {
  var draft = Draft.blank()
  draft.shape(:ground(:rock), 63)
  raise(edit draft, 63, 4)
  expect said(:shape(:raise), draft, 63) == "Lifts 19 tiles."
  expect said(:shape(:lower), draft, 62) == "Sinks 2 tiles."
  expect said(:shape(:lower), draft, 0) == "It can't go any deeper."
  expect said(:shape(:ground(:forest)), draft, 63) == "Makes it a forest on clay, and sinks 1 tile."
  expect said(:shape(:ground(:wreck)), draft, 62) == "Makes it a wreck on sand."
  expect said(:shape(:ground(:sand)), draft, 0) == "The outer ring has to stay bare sand."
  expect said(:boats, draft, 0) == "Puts a boat here."
  expect said(:boats, draft, 63) == "Boats wait on the outer ring."
  full = Draft.copy_of(levels[9])
  expect said(:boats, full, 69) == "Edits or removes boat 4."
  expect said(:boats, full, 0) == "A sea has room for only four boats."
}

test "aiming a wide brush counts all its tiles, even those that have that ground already" {
  var draft = Draft.blank()
  draft.shape(:ground(:rock), 63)
  raise(edit draft, 63, 4)
  for (terrain, tile, words) in [
    (Terrain.rock, 63, "Makes each of 7 tiles rock."),
    (Terrain.clay, 8, "Makes each of 4 tiles clay."),
    (Terrain.sand, 10, "Makes each of 5 tiles sand."),
    (Terrain.forest, 62, "Makes each of 7 tiles a forest on clay, and sinks 1 tile."),
    (Terrain.wreck, 0, "The outer ring has to stay bare sand."),
  ] {
    expect said(:shape(:ground(terrain)), draft, tile, brush: :wide) == words
  }
}

test "no other tool's preview depends on the brush" {
  (tool, draft) =
    (each(Tool.shape(:raise), Tool.shape(:lower), Tool.boats), Draft.copy_of(levels[8]))
  for tile in all_tiles {
    expect tool.preview(draft, tile, brush: :wide) == tool.preview(draft, tile)
  }
}

test "a preview marks just the tiles that the edit then moves or lays" (
  number: u8,
  edits: List<(Shaping, Tile, Brush)>,
) {
  var draft = Draft.copy_of(levels[number % 10])
  for (shaping, tile, brush) in edits {
    preview = Tool.shape(shaping).preview(draft, tile, brush: brush)
    before = copy draft.seabed.heights
    var grounds = copy draft.seabed.grounds
    var refusal: Snag? = none
    draft.shape(shaping, tile, brush: brush) catch snag { refusal = snag }
    after = draft.seabed.heights
    expect preview.snag() == refusal
    expect preview.rising() == all_tiles.filter(at => after[at] > before[at])
    expect preview.sinking() == all_tiles.filter(at => after[at] < before[at])
    if shaping is :ground(terrain) {
      for at in preview.laid() { grounds[at] = terrain.ground }
    } else {
      expect preview.laid().is_empty()
    }

    expect draft.seabed.grounds == grounds
  }
}
