// The five kinds of ground that a tile can have.
import ./seabed { Ground }

// A link holds a terrain by its row, so their order is fixed. A sounding holds one by its initial.
pub table Terrain | label: Str | noun: Str          | ground: Ground {
  sand            | "Sand"     | "sand"             | Ground { material: :sand }
  clay            | "Clay"     | "clay"             | Ground { material: :clay }
  rock            | "Rock"     | "rock"             | Ground { material: :rock }
  forest          | "Forest"   | "a forest on clay" | Ground { material: :clay, feature: :forest }
  wreck           | "Wreck"    | "a wreck on sand"  | Ground { material: :sand, feature: :wreck }
}

pub fn terrain_of(ground: Ground) -> Terrain? {
  Terrain.all.first_where(terrain => terrain.ground == ground)
}
