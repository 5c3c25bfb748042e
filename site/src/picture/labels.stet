// Where a frame's numbers and anchors go, and how large they are. None lies over another.
import math { tau }
import ../rules/hex { Tile, all_tiles, hex_of, neighbors, tile_at }
import ./layout { Camera, Point, half_depth, tile_under }
import ./picture { Frame }

// A patch of the picture that's there to be read. `size` is that of its type, and `across` and
// `down` are how far it reaches from its middle.
pub data Label { at: Point, size: F64, across: F64, down: F64 }

// A wide label has room for a minus sign or a question mark, as well as its figure.
fn Label.new(at: Point, size: F64, is_wide: Bool = false) -> Label {
  down = 0.3 * size + 2.7
  Label { at, size, across: if is_wide { 1.44 * down } else { down }, down }
}

// A marker has a border, which has to stand clear of its figure.
fn Label.with_border(self) -> Label {
  Label { ..self, across: @across + 0.1 * @size, down: @down + 0.08 * @size }
}

// Where the figure is written, since type sits a little high on its line.
pub fn Label.text_at(self) -> Point { @at.plus(0.0, 0.06 * @size) }

// Type doesn't shrink below 9 CSS pixels with the picture, until a tile is too small to hold it.
fn type_size(camera: Camera) -> F64 { (9.0 / camera.scale()).ceil().clamp(11.0, 21.0) }

pub fn Label.overlaps(self, other: Label) -> Bool {
  (@at.x - other.at.x).abs() < @across + other.across
    and (@at.y - other.at.y).abs() < @down + other.down
}

// A crew's number is on its sail, and on its house's flag or else the shore that it has its eye on.
pub type MarkerKind = sail | flag | prospect

// `foot` is the point of the boat, the house or the shore that it's fixed to.
pub data Marker { kind: MarkerKind, crew: Int, foot: Point, label: Label }

pub data Labels {
  // One for each tile, or none at all while Heights is off.
  heights: List<Label> = [],
  // While Heights is on, a harbor has its anchor beside its height.
  anchors: List<Label> = [],
  markers: List<Marker> = [],
}

// The heights choose first, since nothing but its place says which tile a height belongs to.
pub fn Labels.new(frame: Frame, camera: Camera) -> Labels {
  size = type_size(camera)
  var labels = Labels {}, taken = List<Label>()
  if frame.shows_heights {
    for tile in all_tiles { _ = place(height_label(frame, tile, size), edit taken) }
    for tile in all_tiles {
      if frame.voyage.coast.places[tile] == :harbor {
        labels.anchors.push(place_anchor(frame, tile, edit taken))
      }
    }

    labels.heights = taken[..all_tiles.size]
  }

  crews = List.filled_by(frame.motion.vessels.size, crew => crew)
  sails = crews.map(crew => sail_marker(frame, crew, size))
  for marker in sails + crews.filter_map(crew => shore_marker(frame, crew, size)) {
    labels.markers.push(Marker { ..marker, label: place(marker.label, edit taken) })
  }

  labels
}

// Looks in wider and wider rings for a place where a label overlaps no other, and takes it.
fn place(wanted: Label, edit taken: List<Label>) -> Label {
  var label = wanted, tries = 0
  while taken.any(other => other.overlaps(label)) {
    (reach, angle) = (F64(tries / 16 + 1) * 1.5, F64(tries % 16) / 16.0 * tau)
    label.at = wanted.at.plus(reach * angle.sin(), -reach * angle.cos())
    tries += 1
  }

  taken.push(label)
  label
}

// An anchor goes west of its harbor's height, which moves east to share the tile if it's free to.
// `taken` begins with the heights, in order.
fn place_anchor(frame: Frame, harbor: Tile, edit taken: List<Label>) -> Label {
  radius = 9.0
  moved = Label { ..taken[harbor], at: taken[harbor].at.plus(radius, 0.0) }
  if taken.count(other => other.overlaps(moved)) == 1
      and tile_under(frame.voyage.coast.seabed, moved.at) == harbor {
    taken[harbor] = moved
  }

  at = taken[harbor].at.plus(-taken[harbor].across - radius - 0.5, 0.0)
  var anchor = Label { at, size: 15.0, across: radius, down: radius }

  // If the west is taken, the nearest other side of the height will do.
  if taken.any(other => other.overlaps(anchor)) { anchor.at = taken[harbor].at }
  place(anchor, edit taken)
}

// A number moves toward its tile's far corner when the ground in front hides the middle.
fn height_label(frame: Frame, tile: Tile, size: F64) -> Label {
  at = frame.top(tile)
  label = Label(at, size, is_wide: frame.voyage.coast.seabed.heights[tile] < 0)

  // Two tiles meet in front of this one, and beyond them is the far corner of a third.
  hex = hex_of(tile)
  var skyline = at.y + half_depth
  for other in neighbors(tile) {
    if hex_of(other).r > hex.r {
      skyline = min(skyline, frame.top(other).y - half_depth / 2.0)
    }
  }

  if tile_at(hex.q - 1, hex.r + 2) is some(third) {
    skyline = min(skyline, frame.top(third).y - half_depth)
  }

  foot = min(skyline - at.y - 1.8, 15.0)
  Label { ..label, at: at.plus(0.0, max(foot - label.down, -18.0)) }
}

fn sail_marker(frame: Frame, crew: Int, size: F64) -> Marker {
  vessel = frame.motion.vessels[crew]
  foot = frame.mooring(crew).plus(vessel.side() * 8.5 * vessel.size(), -19.0 * vessel.size())
  Marker { kind: :sail, crew, foot, label: Label(foot, size).with_border() }
}

fn shore_marker(frame: Frame, crew: Int, size: F64) -> Marker? {
  vessel = frame.motion.vessels[crew]
  shore = try frame.prospects[crew]?.shore
  if not frame.is_dry(shore) { return none }
  plot = frame.plot(crew, shore)
  if vessel.home is none {
    label = Label(plot.plus(0.0, -2.0 - size), size, is_wide: true).with_border()
    return Marker { kind: :prospect, crew, foot: plot.plus(0.0, 4.0), label }
  }

  if vessel.built < 1.0 { return none }
  foot = plot.plus(6.0, -16.0)
  var label = Label(foot, size)
  label.at = foot.plus(label.across, -9.0 - label.down)
  Marker { kind: :flag, crew, foot, label }
}
