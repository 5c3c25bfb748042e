// The sea is one large hexagon of small ones. Its tiles are numbered in reading order, from the
// west end of the northern row.

// How many rings of tiles surround the middle one.
pub const radius = 6
pub const tile_count = 127

pub type Tile = Int where 0 <= it < tile_count

// A place in axial coordinates, counted from the middle: `q` runs east, and `r` runs southeast.
pub data Hex { q: Int, r: Int }

pub const all_tiles: List<Tile> = List.filled_by(tile_count, tile => tile)

const hexes: List<Hex> = list_hexes()
const neighbor_table: List<List<Tile>> = List.filled_by(tile_count, tile => find_neighbors(tile))

fn list_hexes() -> List<Hex> {
  var found = List<Hex>()
  for r in -radius..=radius {
    for q in -radius..=radius {
      if (q + r).abs() <= radius { found.push(Hex { q, r }) }
    }
  }

  found
}

fn find_neighbors(tile: Tile) -> List<Tile> {
  var found = List<Tile>()
  for other in 0..tile_count {
    if distance(tile, other) == 1 { found.push(other) }
  }

  found
}

pub fn hex_of(tile: Tile) -> Hex { hexes[tile] }

pub fn tile_at(q: Int, r: Int) -> Tile? { Tile.of(try hexes.find(Hex { q, r })) }

pub fn neighbors(tile: Tile) -> [Tile] { neighbor_table[tile] }

pub proof fn neighbors_are_one_step_apart(a: Tile, b: Tile) {
  claim neighbors(a).has(b) == (distance(a, b) == 1)
}

pub proof fn neighbors_are_mutual() {
  claim every a: Tile, b: Tile { neighbors(a).has(b) == neighbors(b).has(a) }

  prove every a: Tile, b: Tile { neighbors(a).has(b) == neighbors(b).has(a) } by {
    neighbors_are_one_step_apart(a, b)
    neighbors_are_one_step_apart(b, a)
  }
}

// Of two tiles, the one with the lower number is further north, or else further west in their row.
pub proof fn tiles_are_in_reading_order(a: Tile, b: Tile) {
  claim (a < b) == ((hex_of(a).r, hex_of(a).q) < (hex_of(b).r, hex_of(b).q))
}

// The number of steps between two tiles, as the gull flies.
pub fn distance(from: Tile, to: Tile) -> Int {
  q = hexes[from].q - hexes[to].q
  r = hexes[from].r - hexes[to].r
  max(max(q.abs(), r.abs()), (q + r).abs())
}

pub const middle: Tile = 63

// The rim is the outermost ring, where the boats wait.
pub fn is_rim(tile: Tile) -> Bool { distance(tile, middle) == radius }

// The rim is unbroken: it can be followed from any of its tiles to the first.
pub proof fn rim_leads_back(tile: Tile) {
  claim if is_rim(tile) and tile > 0 {
    any earlier in 0..tile { is_rim(earlier) and neighbors(earlier).has(tile) }
  }
}

pub type Direction = north | south | west | east

// The neighbor in a direction, or the same tile at the edge. No tile is due north or south of
// another, so those steps zigzag, and keep to a column.
pub fn step(from: Tile, direction: Direction) -> Tile {
  Hex { q, r } = hex_of(from)
  zig = r.floor_mod(2)
  to = match direction {
    :west => tile_at(q - 1, r)
    :east => tile_at(q + 1, r)
    :north => tile_at(q + zig, r - 1)
    :south => tile_at(q + zig - 1, r + 1)
  }

  to else from
}
