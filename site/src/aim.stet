// The tile that the hook hangs over, for a cast and for an edit alike.
import ./rules/hex { Direction, Tile, middle, step }

pub var tile: Tile? = none

pub fn set(chosen: Tile?) { @tile = chosen }

pub fn move(direction: Direction) { @tile = @tile.map(from => step(from, direction)) else middle }
