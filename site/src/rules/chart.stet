// Seabeds written as text. A chart has a word for each tile inside the rim, row by row:
//
//     s  sand      c  clay      r  rock      f  a forest, on clay      w  a wreck, on sand
//
// A digit after a small letter is the tile's depth, and after a capital it's the tile's height. So
// `r2` is rock two steps down, and `S1` is a beach. `..` is sand, as deep as the slopes allow.
import ./hex { Tile, all_tiles, is_rim, tile_count }
import ./seabed { Ground, Height, Seabed, deepest }

pub data Sounding { ground: Ground = Ground {}, height: Height = deepest }

table ground_of(letter: Str) -> Ground? {
  "s"  => Ground { material: :sand }
  "c"  => Ground { material: :clay }
  "r"  => Ground { material: :rock }
  "f"  => Ground { material: :clay, feature: :forest }
  "w"  => Ground { material: :sand, feature: :wreck }
  else => none
}

fn parse_sounding(word: Str) -> Sounding? {
  if word == ".." { return Sounding {} }
  letter = word.first_bytes(1)
  ground = try ground_of(letter.lower_ascii())
  steps = try (try word.strip_prefix(letter)).parse_digits(10)
  height = try Height.of(if letter == letter.lower_ascii() { -steps } else { steps })
  Sounding { ground, height }
}

// Returns none if the chart is misspelled, or has the wrong number of tiles.
pub fn parse(chart: Str) -> Seabed? {
  inner_tiles = all_tiles.filter(tile => not is_rim(tile))
  words = chart.words().list()
  if words.size != inner_tiles.size { return none }
  var soundings = [Sounding {}; tile_count]
  for i, tile in inner_tiles { soundings[tile] = try parse_sounding(words[i]) }
  build(soundings)
}

// Hauls each tile up to its height, so a tile that holds up a slope ends up higher than it's
// written. Returns none if a haul snags.
pub fn build(soundings: [Sounding; tile_count]) -> Seabed? {
  var grounds = [Ground {}; tile_count]
  for tile in all_tiles { grounds[tile] = soundings[tile].ground }
  var seabed = Seabed(grounds)
  for tile in all_tiles {
    while seabed.heights[tile] < soundings[tile].height {
      seabed.haul(tile) catch _ { return none }
    }
  }

  seabed
}
