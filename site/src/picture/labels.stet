// Where a frame's numbers and anchors go, and how large they are. None lies over another.
import math { tau }
import ../rules/hex { Tile, all_tiles, hex_of, neighbors }
import ./layout { Point, half_depth }
import ./picture { Frame }

// A patch of the picture that's there to be read. `size` is that of its type, and `across` and
// `down` are how far it reaches from its middle.
pub data Label { at: Point, size: F64, across: F64, down: F64 }

pub fn Label.overlaps(self, other: Label) -> Bool {
  (@at.x - other.at.x).abs() < @across + other.across
    and (@at.y - other.at.y).abs() < @down + other.down
}

// A crew's number is on its sail, and on its house's flag or else the shore that it has its eye on.
pub type MarkerKind = sail | flag | prospect

// `foot` is the point of the boat, the house or the shore that it's fixed to.
pub data Marker { kind: MarkerKind, crew: Int, foot: Point, label: Label }

pub data Labels {
  // One for each tile, or none at all while Heights is off.
  heights: List<Label> = [],
  // While Heights is on, a harbor has its anchor beside its height.
  anchors: List<Label> = [],
  markers: List<Marker> = [],
}

const anchor = Label { at: Point {}, size: 13.0, across: 8.5, down: 8.5 }

// The heights choose first, since nothing but its place says which tile a height belongs to.
pub fn Labels.new(frame: Frame) -> Labels {
  var labels = Labels {}, taken = List<Label>()
  if frame.shows_heights {
    for tile in all_tiles {
      height = height_label(frame, tile)
      if frame.voyage.coast.places[tile] != :harbor {
        labels.heights.push(place(height, edit taken))
        continue
      }

      // The two are placed as one, with a little to spare between them and at each end.
      both = Label {
        ..height,
        across: height.across + anchor.across + 0.5,
        down: max(height.down, anchor.down),
      }

      at = place(both, edit taken).at
      labels.anchors.push(Label { ..anchor, at: at.plus(-height.across - 0.25, 0.0) })
      labels.heights.push(Label { ..height, at: at.plus(anchor.across + 0.25, 0.0) })
    }
  }

  crews = List.filled_by(frame.motion.vessels.size, crew => crew)
  sails = crews.map(crew => sail_marker(frame, crew))
  for marker in sails + crews.filter_map(crew => shore_marker(frame, crew)) {
    labels.markers.push(Marker { ..marker, label: place(marker.label, edit taken) })
  }

  labels
}

// Looks in wider and wider rings for a place where a label overlaps no other, and takes it.
fn place(wanted: Label, edit taken: List<Label>) -> Label {
  var label = wanted, tries = 0
  while taken.any(other => other.overlaps(label)) {
    (reach, angle) = (F64(tries / 16 + 1) * 1.5, F64(tries % 16) / 16.0 * tau)
    label.at = wanted.at.plus(reach * angle.sin(), -reach * angle.cos())
    tries += 1
  }

  taken.push(label)
  label
}

// A number moves toward its tile's far corner when the ground in front hides the middle.
fn height_label(frame: Frame, tile: Tile) -> Label {
  at = frame.top(tile)
  front = neighbors(tile).filter(other => hex_of(other).r > hex_of(tile).r)
  clear = front.map(other => frame.top(other).y - half_depth + 3.0 - at.y).min() else half_depth
  across = if frame.voyage.coast.seabed.heights[tile] < 0 { 9.0 } else { 6.5 }
  Label { at: at.plus(0.0, clear.clamp(-14.0, 9.0)), size: 9.5, across, down: 6.0 }
}

fn sail_marker(frame: Frame, crew: Int) -> Marker {
  vessel = frame.motion.vessels[crew]
  foot = frame.mooring(crew).plus(vessel.side() * 8.5 * vessel.size(), -19.0 * vessel.size())
  label = Label { at: foot, size: 12.0 * vessel.size(), across: 6.0, down: 6.0 }
  Marker { kind: :sail, crew, foot, label }
}

fn shore_marker(frame: Frame, crew: Int) -> Marker? {
  vessel = frame.motion.vessels[crew]
  shore = try frame.prospects[crew]?.shore
  if not frame.is_dry(shore) { return none }
  plot = frame.plot(crew, shore)
  if vessel.home is none {
    label = Label { at: plot.plus(0.0, -13.0), size: 9.0, across: 8.5, down: 6.5 }
    return Marker { kind: :prospect, crew, foot: plot.plus(0.0, 4.0), label }
  }

  if vessel.built < 1.0 { return none }
  label = Label { at: plot.plus(12.5, -30.5), size: 9.0, across: 6.5, down: 5.5 }
  Marker { kind: :flag, crew, foot: plot.plus(6.0, -16.0), label }
}
