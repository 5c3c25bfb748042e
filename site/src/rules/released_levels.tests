import codec
import sha256 { sha256 }
import ./campaign { levels }
import ./hex { all_tiles }
import ./logbook { Waters }
import ./need { Need }
import ./uncharted { sea_count }
import ./voyage { Level }

// A saved game is only a level's number and some casts, and a best result is only a count. So to
// change a level, or the generator, is to scramble what players have saved. This file has a line
// for each level as it was released, and a line that stops matching isn't one to just update.
const released: [u8] = embed "released_levels.txt"

// Covers all that a saved game depends on, and leaves the names and stories free to change.
fn fingerprint(level: Level) -> Text {
  var text = "par {level.par()} of {level.cast_limit}"
  for tile in all_tiles {
    ground = level.seabed.grounds[tile]
    text.add(", {ground.material.name} {ground.feature.name} {level.seabed.heights[tile]}")
  }

  for boat in level.boats {
    text.add("; {boat.anchorage} {boat.needs.map(need => spell(need)).join(" ")}")
  }

  codec.hex(sha256(text)[..6])
}

table spell(need: Need) -> Text {
  :beach           => "beach"
  :cliff           => "cliff"
  :harbor          => "harbor"
  :lagoon          => "lagoon"
  :wreck           => "wreck"
  :timber(forests) => "timber {forests}"
  :hill(height)    => "hill {height}"
  :room(tiles)     => "room {tiles}"
  :islet(tiles)    => "islet {tiles}"
}

test "every level is the one that was released" {
  set_time_limit(5m)
  lines = released.utf8_lossy().lines().map(line => Text(line))
  expect lines.size == levels.size + sea_count

  // "Sail on" leads through them all in order, and then back to the first uncharted sea.
  var waters = Waters.charted(1)
  for line in lines {
    name = match waters {
      :charted(number) => "level {number}"
      :uncharted(sea) => "sea {sea}"
      :own(_) => panic("No level leads to an own sea.")
    }

    expect "{name} {fingerprint(waters.level())}" == line
    waters = waters.next() else panic("The levels end.")
  }

  expect waters == :uncharted(1)
}
