import ../rules/boat { Boat }
import ../rules/campaign { levels }
import ../rules/hex { is_rim }
import ../rules/need { Need }
import ../rules/seabed { Ground, Grounds, Seabed }
import ../rules/uncharted { SeaNumber, sea_count, uncharted_level }
import ../rules/voyage { Level, Voyage }
import ./frames { at_rest }
import ./layout { Camera, half_width, tile_under }

// The canvas in windows of 1280 by 800, 800 by 380, 390 by 800 and 740 by 300.
const cameras = [
  Camera { width: 920.0, height: 800.0 },
  Camera { width: 440.0, height: 380.0 },
  Camera { width: 390.0, height: 437.0 },
  Camera { width: 380.0, height: 300.0 },
]

fn Labels.all(self) -> List<Label> { @heights + @anchors + @markers.map(marker => marker.label) }

fn Labels.is_clear(self, label: Label) -> Bool { @all().count(other => other.overlaps(label)) == 1 }

test "after the last level's solution, nothing hides boats 2 and 4 in their berth, or the anchor" {
  voyage = Voyage.replay(levels[9], levels[9].solution)
  expect (voyage.homes[1]?.berth, voyage.homes[3]?.berth) == (some(88), some(88))
  labels = at_rest(voyage, true, frame => Labels(frame, cameras[0]))
  sails = labels.markers.filter(marker => marker.kind == :sail)
  expect labels.is_clear(each(sails[1].label, sails[3].label, labels.anchors[0]))
}

fn expect_readable(frame: Frame) {
  for camera in cameras {
    labels = Labels(frame, camera)
    expect_apart(frame, labels)
    for label in labels.heights + labels.markers.map(marker => marker.label) {
      expect label.size * camera.scale() >= 9.0
    }

    // A click on a height would hook its tile, and the height is no wider than that.
    for tile, label in labels.heights {
      expect tile_under(frame.voyage.coast.seabed, label.at) == tile
      expect (label.at.x - frame.top(tile).x).abs() + label.across <= half_width
    }
  }
}

fn expect_apart(frame: Frame, labels: Labels) {
  all = labels.all()
  expect all.filter(label => all.count(other => other.overlaps(label)) > 1) == []
  if frame.shows_heights {
    harbors = all_tiles.filter(tile => frame.voyage.coast.places[tile] == :harbor)
    expect labels.anchors.size == harbors.size
    for i, anchor in labels.anchors {
      expect anchor.at.distance(labels.heights[harbors[i]].at) < 1.5 * half_width
    }
  }

  for crew, home in frame.voyage.homes {
    kinds = labels.markers.filter(marker => marker.crew == crew).map(marker => marker.kind)
    expect kinds.has(:sail) and kinds.has(:flag) == (home is not none)
    expect kinds.has(:prospect) == (home is none and frame.prospects[crew] is not none)

    // Boats that share a berth are at least half a hull apart.
    for other in 0..crew {
      if home is none or frame.voyage.homes[other]?.berth != home?.berth { continue }
      expect (frame.mooring(crew).x - frame.mooring(other).x).abs() >= 16.0
    }
  }
}

test "every number and anchor can be read, all through each level's solution" {
  set_time_limit(5m)
  number = each(0..levels.size + sea_count)
  level = levels.get(number) else uncharted_level(SeaNumber(number - levels.size + 1))
  for made in 0..=level.par() {
    at_rest(Voyage.replay(level, level.solution[..made]), true, frame => expect_readable(frame))
  }
}

test "every number and anchor can be read, however the land is piled and the boats crowd" (
  grounds: Grounds?,
  hauls: List<(Tile, u8)>,
  crews: [(u8, u8); 4],
  shows_heights: Bool,
) {
  set_time_limit(5m)

  // Bare rock makes the cliffs that hide the most.
  var seabed = Seabed(grounds else [Ground { material: :rock }; 127])
  for (tile, times) in hauls {
    for _ in 0..times % 11 {
      seabed.haul(tile) catch _ { break }
    }
  }

  rim = all_tiles.filter(tile => is_rim(tile))
  boats = crews.map(((place, wish)) => {
    need = [Need.harbor, :cliff, :room(1), :room(200)][wish % 4]
    Boat { crew: "", anchorage: rim[place % rim.size], needs: [need] }
  })

  at_rest(
    Voyage(Level { ..levels[0], seabed, boats }),
    shows_heights,
    frame => expect_readable(frame),
  )
}

test "behind tall stacks, a height stays on what shows of its tile, and an anchor by its height" {
  var seabed = Seabed([Ground { material: :rock }; 127])
  for tile in each(List.filled(7, Tile(26)), List.filled(7, Tile(64)) + List.filled(7, Tile(78))) {
    seabed.haul(tile) catch _ { break }
  }

  at_rest(Voyage(Level { ..levels[0], seabed }), true, frame => expect_readable(frame))
}
