// Which tiles a stroke of Ground covers.
import ./hex { Tile, distance, is_rim, neighbors, neighbors_are_one_step_apart }

pub type Brush = narrow | wide

// A wide brush covers the aimed tile's neighbors too, apart from those on the rim.
pub spec fn is_in_brush(brush: Brush, aimed: Tile, tile: Tile) -> Bool {
  tile == aimed or (brush == :wide and distance(aimed, tile) == 1 and not is_rim(tile))
}

pub fn Brush.tiles(self, aimed: Tile) -> List<Tile> {
  claim every tile: Tile { result.has(tile) == is_in_brush(self, aimed, tile) }

  prove every tile: Tile { neighbors(aimed).has(tile) == (distance(aimed, tile) == 1) } by {
    neighbors_are_one_step_apart(aimed, tile)
  }

  match self {
    :narrow => [aimed]
    :wide => [aimed] + neighbors(aimed).filter(tile => not is_rim(tile))
  }
}
