import ../rules/campaign { levels }
import ../rules/hex { middle }

fn run(edit motion: Motion, frames: Int, voyage: Voyage) {
  for _ in 0..frames { motion.advance(1.0 / 60.0, voyage, none) }
}

fn shows(motion: Motion, voyage: Voyage) -> Bool {
  all_tiles.all(
    tile => (motion.heights[tile] - F64(voyage.coast.seabed.heights[tile])).abs() < 0.01
  )
}

test "the hooked tile moves before the far ones, and all end at their true heights" {
  var motion = Motion(levels[0]), voyage = Voyage(levels[0])
  motion.skip(voyage, none)
  voyage.cast(middle)
  run(edit motion, 18, voyage)
  expect motion.heights[middle] > 0.5 and motion.heights[middle + 3] == -3.0
  expect motion.strain() > 0.0
  run(edit motion, 100, voyage)
  expect shows(motion, voyage) and motion.strain() == 0.0 and motion.splashes.is_empty()
}

test "the picture catches up after casts and undos that interrupt each other" (counts: List<u8>) {
  var motion = Motion(levels[1]), voyage = Voyage(levels[1])
  for count in counts[..min(counts.size, 6)] {
    voyage = Voyage.replay(levels[1], levels[1].solution[..count % 6])
    run(edit motion, 3, voyage)
  }

  run(edit motion, 120, voyage)
  expect shows(motion, voyage)
}
