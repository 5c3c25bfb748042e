// Where things are in the picture. The sea is seen at a slant from the south, and the origin is on
// its surface, over the middle tile.
import ../rules/hex { Tile, all_tiles, hex_of }
import ../rules/seabed { Seabed, deepest }

// Half a tile's width, and half its depth from corner to corner once it's foreshortened.
pub const half_width = 26.0
pub const half_depth = 21.6
pub const horizon = -240.0

// The water's surface lies between the shallows and the lowest land.
pub const sea_level = 0.4

// Hint's ring swells to this share of its tile's width and depth.
pub const widest_ring = 0.78

pub data Point { x: F64 = 0.0, y: F64 = 0.0 }

pub fn Point.plus(self, x: F64, y: F64) -> Point { Point { x: @x + x, y: @y + y } }

pub fn Point.distance(self, other: Point) -> F64 { (@x - other.x).hypot(@y - other.y) }

// The point that's a share of the way to another.
pub fn Point.toward(self, other: Point, share: F64) -> Point {
  @plus((other.x - @x) * share, (other.y - @y) * share)
}

// The point on the water's surface over a tile.
pub fn center(tile: Tile) -> Point {
  hex = hex_of(tile)
  Point { x: F64(2 * hex.q + hex.r) * half_width, y: F64(hex.r) * 1.5 * half_depth }
}

// The middle of a tile's top. Steps look shorter under water, as they do in a real sea.
pub fn top(tile: Tile, height: F64) -> Point {
  steps = height - sea_level
  center(tile).plus(0.0, -steps * if steps > 0.0 { 10.0 } else { 5.0 })
}

// The tile whose top or side shows at a point. Land hides water, and near tiles hide far ones.
pub fn tile_under(seabed: Seabed, point: Point) -> Tile? {
  hits = all_tiles.filter(tile => covers(seabed, tile, point))
  hits.last_where(tile => seabed.is_land(tile)) else return hits.last()
}

// Hint's ring is drawn over any land in front, so a point inside it means the ringed tile.
pub fn tile_aimed_at(seabed: Seabed, ringed: Tile?, point: Point) -> Tile? {
  if is_in_ring(seabed, ringed, point) { ringed } else { tile_under(seabed, point) }
}

pub fn is_in_ring(seabed: Seabed, ringed: Tile?, point: Point) -> Bool {
  tile = ringed else return false
  middle = top(tile, F64(seabed.heights[tile]))
  ((point.x - middle.x) / half_width).hypot((point.y - middle.y) / half_depth) <= widest_ring
}

fn covers(seabed: Seabed, tile: Tile, point: Point) -> Bool {
  upper = top(tile, F64(seabed.heights[tile]))
  lower = top(tile, if seabed.is_land(tile) { sea_level } else { F64(deepest) })
  across = (point.x - upper.x).abs() / half_width
  reach = half_depth * (1.0 - across / 2.0)
  across <= 1.0 and upper.y - reach <= point.y <= lower.y + reach
}

// Fits the sea and the giant into a canvas of any shape.
pub data Camera { width: F64, height: F64 }

pub fn Camera.scale(self) -> F64 { max(min(@width / 730.0, @height / 670.0), 0.01) }

// Where the picture's origin is on the canvas.
pub fn Camera.origin(self) -> Point {
  Point { x: @width / 2.0, y: @height / 2.0 + 85.0 * @scale() }
}

pub fn Camera.to_picture(self, x: F64, y: F64) -> Point {
  Point { x: (x - @origin().x) / @scale(), y: (y - @origin().y) / @scale() }
}

pub fn Camera.to_canvas(self, point: Point) -> Point {
  @origin().plus(point.x * @scale(), point.y * @scale())
}
