import codec
import sha256 { sha256 }
import ./hex { all_tiles }
import ./need { Need }
import ./samples { crab_sea, sea_called }
import ./uncharted { sea_count }

test "every level has a number" {
  expect LevelNumber.of(levels.size) is not none and LevelNumber.of(levels.size + 1) is none
}

test "only a win earns stars, and a worse one takes none away" {
  var logbook = Logbook {}
  logbook.record(:charted(1), [63, 63], false)
  expect logbook.stars(1) == 0
  logbook.record(:charted(1), [1, 2, 63, 63, 63], true)
  expect logbook.stars(1) == 2
  logbook.record(:charted(1), [1, 2, 3, 63, 63, 63], true)
  expect (logbook.stars(1), logbook.stars(2)) == (2, 0)
  logbook.record(:charted(1), [63, 63, 63], true)
  expect logbook.stars(1) == 3
}

test "an own sea is listed once, and keeps its voyage and stars through a save" {
  (crabs, twin) = (crab_sea(), sea_called("Twin"))
  var logbook = Logbook {}
  logbook.add(crabs)
  logbook.add(twin)
  logbook.record(:own(crabs), [0, 63, 63], true)
  logbook.record(:own(crabs), [0, 1, 2, 63, 63], true)
  logbook.record(:own(crabs), [63], false)
  logbook.record(:own(twin), [5], false)
  logbook.add(crab_sea())
  reread = json.decode<Logbook>(json.encode(logbook))
  expect reread == logbook and reread.own_seas.keys() == [crabs, twin]
  expect (reread.own_stars(crabs), reread.own_stars(twin)) == (2, 0)
  expect reread.casts_to_resume(:own(crabs)) == [63]
}

test "removing the sea that was played last takes its voyage and stars, and resumes level 1" {
  crabs = crab_sea()
  var logbook = Logbook { casts: [63] }
  logbook.add(crabs)
  logbook.record(:own(crabs), [63, 63], true)
  logbook.record(:own(crabs), [63], false)
  logbook.remove(crabs)
  expect logbook == Logbook { casts: [63] }
}

// A saved game is only a level's number and some casts, and a best result is only a count. So to
// change a level, or the generator, is to scramble what players have saved. This file has a line
// for each level as it was released, and a line that stops matching isn't one to just update.
const released: [u8] = embed "released_levels.txt"

// Covers all that a saved game depends on, and leaves the names and stories free to change.
fn fingerprint(level: Level) -> Text {
  var text = "par {level.par()} of {level.cast_limit}"
  for tile in all_tiles {
    ground = level.seabed.grounds[tile]
    text.add(", {ground.material.name} {ground.feature.name} {level.seabed.heights[tile]}")
  }

  for boat in level.boats {
    text.add("; {boat.anchorage} {boat.needs.map(need => spell(need)).join(" ")}")
  }

  codec.hex(sha256(text)[..6])
}

table spell(need: Need) -> Text {
  :beach           => "beach"
  :cliff           => "cliff"
  :harbor          => "harbor"
  :lagoon          => "lagoon"
  :wreck           => "wreck"
  :timber(forests) => "timber {forests}"
  :hill(height)    => "hill {height}"
  :room(tiles)     => "room {tiles}"
  :islet(tiles)    => "islet {tiles}"
}

test "every level is the one that was released" {
  set_time_limit(5m)
  lines = released.utf8_lossy().lines().map(line => Text(line))
  expect lines.size == levels.size + sea_count

  // "Sail on" leads through them all in order, and then back to the first uncharted sea.
  var waters = Waters.charted(1)
  for line in lines {
    name = match waters {
      :charted(number) => "level {number}"
      :uncharted(sea) => "sea {sea}"
      :own(_) => panic("No level leads to an own sea.")
    }

    expect "{name} {fingerprint(waters.level())}" == line
    waters = waters.next() else panic("The levels end.")
  }

  expect waters == :uncharted(1)
}
