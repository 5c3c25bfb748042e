// Levels that are made up from a number. The giant fishes a random seabed in secret, and the crews
// then ask for what he made, so there's always a way to win.
import random { Rng }
import ./boat { Boat }
import ./coast { Coast }
import ./hex { Tile, all_tiles, distance, hex_of, is_rim, middle, neighbors, tile_count }
import ./need { Landing, Need }
import ./seabed { Ground, Material, Seabed }
import ./sounding { Sounding }
import ./voyage { Level, Voyage }

pub const sea_count = 500
pub type SeaNumber = Int where 1 <= it <= sea_count

const candidates_per_sea = 12

const crews: List<Text> = [
  "The Beekeepers", "The Kelp Cutters", "The Ropemakers", "The Runaways", "The Potters",
  "The Fiddlers", "The Mapmakers", "The Sailmakers", "The Cheesemongers", "The Widow Limpet",
]

// Makes several candidates, and keeps the one whose crews want the most different things.
pub fn uncharted_level(number: SeaNumber) -> Level {
  var rng = random.new(number), candidates = List<Level>()
  while candidates.size < candidates_per_sea {
    if candidate(edit rng, number) is some(level) { candidates.push(level) }
  }

  best = candidates.max_by(level => variety(level)) else panic("There are no candidates.")
  solution = without_waste(best)
  Level { ..best, solution, cast_limit: solution.size + 4 }
}

fn variety(level: Level) -> Int {
  Set.of(level.boats.flat_map(boat => boat.needs.map(need => Text(need.title())))).size
}

fn candidate(edit rng: Rng, number: SeaNumber) -> Level? {
  seabed = try random_seabed(edit rng)
  var fished = copy seabed
  solution = try fish(edit rng, edit fished)
  Level {
    title: "Uncharted Sea {number}",
    story: "Nobody has sounded these waters, but Ummock is sure that there's a home here for every boat.",
    seabed,
    boats: try crews_for(edit rng, Coast(fished)),
    cast_limit: solution.size,
    solution,
  }
}

// A few banks of one material each, none of which breaks the surface.
fn random_seabed(edit rng: Rng) -> Seabed? {
  var soundings = [Sounding {}; tile_count]
  for summit in rng.sample(all_tiles.filter(tile => distance(tile, middle) <= 3), 6) {
    material = try rng.choice(Material.all)
    for tile in neighbors(summit) {
      if rng.chance(0.7) {
        soundings[tile] = Sounding {
          ground: random_ground(edit rng, material),
          height: -1 - rng.below(2),
        }
      }
    }

    soundings[summit] = Sounding { ground: Ground { material }, height: 0 }
  }

  sounding.build(soundings)
}

fn random_ground(edit rng: Rng, material: Material) -> Ground {
  match material {
    :clay if rng.chance(0.55) => Ground { material, feature: :forest }
    :sand if rng.chance(0.18) => Ground { material, feature: :wreck }
    else => Ground { material }
  }
}

// Hauls a few shallow tiles a few times each, and returns the casts.
fn fish(edit rng: Rng, edit seabed: Seabed) -> List<Tile>? {
  var casts = List<Tile>()
  for tile in rng.sample(all_tiles.filter(tile => seabed.heights[tile] == 0), 3) {
    for _ in 0..1 + rng.below(3) {
      seabed.haul(tile) catch _ { return none }
      casts.push(tile)
    }
  }

  if casts.size >= 5 { casts } else { none }
}

// Three crews, who wait clear of the giant and each want something different.
fn crews_for(edit rng: Rng, coast: Coast) -> List<Boat>? {
  anchorages = rng.sample(all_tiles.filter(tile => is_rim(tile) and hex_of(tile).r >= -1), 3)
  shores = all_tiles.filter(tile => coast.seabed.is_land(tile))
  var boats = List<Boat>()
  for i, crew in rng.sample(crews, 3) {
    shore = try rng.choice(shores)
    berths = neighbors(shore).filter(tile => coast.places[tile] is :sea | :harbor)
    berth = try berths.max_by(tile => coast.places[tile] == :harbor)
    asked = boats.flat_map(boat => boat.needs)
    needs = virtues(coast, Landing { shore, berth }).filter(need => not asked.has(need))
    if needs.size < 2 { return none }
    boats.push(Boat { crew, anchorage: anchorages[i], needs: rng.sample(needs, 2) })
  }

  boats
}

// All that's worth asking of a landing, each at the most that it has.
fn virtues(coast: Coast, landing: Landing) -> List<Need> {
  island = coast.islands[landing.shore]
  var needs: List<Need> = [:beach, :cliff, :harbor, :lagoon, :wreck]
  needs.push(if island.size <= 3 { :islet(island.size) } else { :room(island.size) })
  if island.forests > 0 { needs.push(:timber(island.forests)) }
  if island.peak > 1 { needs.push(:hill(island.peak)) }
  needs.filter(need => need.is_met(coast, landing))
}

// The solution, less any cast that it wins without.
fn without_waste(level: Level) -> List<Tile> {
  var casts = Voyage.replay(level, level.solution).casts
  for i in reverse 0..casts.size {
    if i >= casts.size { continue }
    shorter = Voyage.replay(level, casts[..i] + casts[i + 1..])
    if shorter.stage() == :won { casts = shorter.casts }
  }

  casts
}
