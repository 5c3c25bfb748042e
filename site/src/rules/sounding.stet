// Making a seabed from soundings, each of which gives a tile's ground and height. As text, there's
// a word for each tile inside the rim, row by row.
//
// A word begins with the initial of a `Terrain`. A digit after a small letter is the tile's depth,
// and after a capital it's the tile's height. So `r2` is rock two steps down, and `F1` is a forest
// that's just dry. `..` is sand, as deep as the slopes allow.
import ./hex { Tile, all_tiles, is_rim, tile_count }
import ./seabed { Ground, Height, Seabed, deepest }
import ./terrain { Terrain }

pub data Sounding { ground: Ground = Ground {}, height: Height = deepest }

fn parse_sounding(word: Str) -> Sounding? {
  if word == ".." { return Sounding {} }
  letter = word.first_bytes(1)
  terrain = try Terrain.all.first_where(kind => kind.name.first_bytes(1) == letter.lower_ascii())
  steps = try (try word.strip_prefix(letter)).parse_digits(10)
  height = try Height.of(if letter == letter.lower_ascii() { -steps } else { steps })
  Sounding { ground: terrain.ground, height }
}

// Returns none if the text is misspelled, or has the wrong number of tiles.
pub fn parse(text: Str) -> Seabed? {
  inner_tiles = all_tiles.filter(tile => not is_rim(tile))
  words = text.words().list()
  if words.size != inner_tiles.size { return none }
  var soundings = [Sounding {}; tile_count]
  for i, tile in inner_tiles { soundings[tile] = try parse_sounding(words[i]) }
  build(soundings)
}

// Hauls each tile up to its height, so a tile that holds up a slope ends up higher than it's
// written. Returns none if a haul snags.
pub fn build(soundings: [Sounding; tile_count]) -> Seabed? {
  var grounds = [Ground {}; tile_count]
  for tile in all_tiles { grounds[tile] = soundings[tile].ground }
  var seabed = Seabed(grounds)
  for tile in all_tiles {
    while seabed.heights[tile] < soundings[tile].height {
      seabed.haul(tile) catch _ { return none }
    }
  }

  seabed
}
