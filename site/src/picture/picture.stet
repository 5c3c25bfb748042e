// Paints one frame, from the back to the front.
import browser
import ../rules/hex { Tile, all_tiles, hex_of, is_rim, radius, tile_count }
import ../rules/need { Landing }
import ../rules/preview { Preview }
import ../rules/voyage { Voyage }
import ./backdrop { draw_backdrop, draw_waves }
import ./giant
import ./labels { Label, Labels }
import ./layout { Camera, Point, center, half_depth, sea_level, top }
import ./marks
import ./motion { Motion }
import ./paint { Pen, faded, fill, rgb, stamp, trace_hexagon, white }
import ./settlers
import ./sprites
import ./terrain
import ./wildlife

// All that a frame shows.
pub data Frame {
  voyage: read Voyage,
  preview: Preview?,
  prospects: [Landing?],
  hinted: Tile?,
  shows_heights: Bool,
  motion: read Motion,
}

fn Frame.height(self, tile: Tile) -> F64 { @motion.heights[tile] }

pub fn Frame.is_dry(self, tile: Tile) -> Bool { @height(tile) > sea_level }

pub fn Frame.top(self, tile: Tile) -> Point { top(tile, @height(tile)) }

pub fn Frame.draw(self, pen: Pen, camera: Camera) {
  labels = Labels(self, camera)
  pen.save()
  pen.translate(camera.origin().x, camera.origin().y)
  pen.scale(camera.scale(), camera.scale())
  pen.line_cap = :round
  pen.line_join = :round
  draw_backdrop(pen, camera, @motion.time)
  wildlife.draw_gulls(pen, @motion.time)
  @draw_seabed(pen)
  wildlife.draw_fish(pen, @motion.time)
  @draw_surface(pen)
  standing = max(1.0 - @motion.seated * 2.0, 0.0)
  faded(pen, standing, () => giant.draw_giant(pen, @motion))
  @draw_land(pen)
  @draw_brush(pen)
  for marker in labels.markers { settlers.draw_pole(pen, marker) }
  for anchor in labels.anchors { marks.draw_anchor(pen, anchor) }
  if @shows_heights { @draw_heights(pen, labels.heights) }
  for splash in @motion.splashes { marks.draw_splash(pen, splash) }
  if @preview is some(preview) { marks.draw_aim(pen, preview, @top(preview.aimed)) }
  if @hinted is some(tile) { marks.draw_hint(pen, @top(tile), @motion.time) }
  faded(pen, standing, () => giant.draw_line(pen, @motion))
  @draw_seated_giant(pen)
  for marker in labels.markers {
    faded(pen, @motion.vessels[marker.crew].opacity, () => settlers.draw_marker(pen, marker))
  }

  pen.restore()
}

fn Frame.draw_seabed(self, pen: Pen) {
  for tile in all_tiles {
    ground = @voyage.coast.seabed.grounds[tile]
    faded(
      pen,
      if is_rim(tile) { 0.5 } else { 1.0 },
      () => terrain.draw_sunken(pen, tile, ground, @height(tile)),
    )
    if not @is_dry(tile) { @draw_marks(pen, tile) }
  }
}

fn Frame.draw_surface(self, pen: Pen) {
  draw_waves(pen, @motion.time)
  for tile in all_tiles {
    place = @voyage.coast.places[tile]
    if place == :harbor and not @shows_heights { stamp(pen, sprites.anchor, center(tile)) }
    if place == :lagoon {
      trace_hexagon(pen, center(tile))
      fill(pen, rgb(0x3df5c4).css(0.6))
    }
  }

  for tile in all_tiles {
    if not @is_dry(tile) { continue }
    surf = (@motion.time * 1.6 + center(tile).x * 0.02).sin()
    trace_hexagon(pen, center(tile), size: 1.16 + 0.04 * surf)
    fill(pen, white.css(0.6))
  }
}

// Boats are drawn with their row, so that land in front of them hides them.
fn Frame.draw_land(self, pen: Pen) {
  for row in -radius..=radius {
    for tile in all_tiles {
      if hex_of(tile).r != row or not @is_dry(tile) { continue }
      terrain.draw_risen(pen, tile, @voyage.coast.seabed.grounds[tile], @height(tile))
      @draw_marks(pen, tile)
      @draw_houses(pen, tile)
    }

    for crew, vessel in @motion.vessels {
      if (vessel.position.y / (1.5 * half_depth)).round() != F64(row) { continue }
      settlers.draw_boat(pen, crew, vessel, @mooring(crew), @motion.time)
    }
  }
}

// It goes over any land in front, so that all of it shows, but under the numbers.
fn Frame.draw_brush(self, pen: Pen) {
  preview = @preview else return
  for tile in preview.laid() { marks.draw_brush(pen, preview, tile, @top(tile)) }
}

fn Frame.draw_houses(self, pen: Pen, tile: Tile) {
  for crew, vessel in @motion.vessels {
    if @prospects[crew]?.shore != tile or vessel.home is none { continue }
    settlers.draw_house(pen, crew, @plot(crew, tile), vessel.built, @motion.time)
  }
}

// Where a crew's boat is drawn.
pub fn Frame.mooring(self, crew: Int) -> Point {
  position = @motion.vessels[crew].position
  make_room(position, crew, @motion.vessels.map(other => other.position == position))
}

// Where on its shore a crew's house or marker stands.
pub fn Frame.plot(self, crew: Int, shore: Tile) -> Point {
  make_room(@top(shore).plus(0.0, 4.0), crew, @prospects.map(landing => landing?.shore == shore))
}

fn Frame.draw_heights(self, pen: Pen, labels: [Label]) {
  // Each tile gets one number, in order, and that's its true height even while it's moving.
  claim marks.draw_height.calls.size == tile_count
  claim before marks.draw_height(_, height, _) {
    @voyage.coast.seabed.heights.get(marks.draw_height.calls.size) is some(real) and height == real
  }

  for tile in 0..tile_count {
    marks.draw_height(pen, @voyage.coast.seabed.heights[tile], labels[tile])
  }
}

fn Frame.draw_seated_giant(self, pen: Pen) {
  seat = @motion.seat else return
  faded(pen, @motion.seated * 2.0 - 1.0, () => giant.draw_seated(pen, @top(seat), @motion.time))
}

// Crews that share a tile stand in a row across it, each a little in front of the last.
fn make_room(at: Point, crew: Int, is_here: [Bool]) -> Point {
  crowd = is_here.count(here => here)
  from_middle = F64(is_here[..crew].count(here => here)) - F64(crowd - 1) / 2.0
  at.plus(from_middle * if crowd == 2 { 28.0 } else { 17.0 }, from_middle * 3.0)
}

fn Frame.draw_marks(self, pen: Pen, tile: Tile) {
  if @motion.is_hauling() { return }
  preview = @preview else return
  if preview.effect is :haul(forecast) {
    marks.draw_pull(pen, forecast, tile, @top(tile))
  } else {
    marks.draw_slump(pen, preview, tile, @top(tile))
  }
}
