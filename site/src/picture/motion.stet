// The moving parts of the picture. The game changes at once, and these catch up with it, so the
// player never has to wait for an animation.
import ../rules/boat { Boat }
import ../rules/hex { Tile, all_tiles, distance, tile_count }
import ../rules/seabed { deepest }
import ../rules/voyage { Level, Voyage }
import ./layout { Point, center, sea_level, top }
import ./vessel { Vessel }

// These are in seconds.
const plunge_time = 0.16
const haul_time = 0.8
const delay_per_tile = 0.07
pub const splash_time = 0.9

const idle_hook = Point { x: -40.0, y: -262.0 }

pub data Splash { at: Point, age: F64 = 0.0 }

data Haul { hooked: Tile, age: F64 = 0.0 }

pub type Motion {
  pub readonly time: F64 = 0.0,
  pub readonly heights: [F64; tile_count] = [F64(deepest); tile_count],
  pub readonly hook: Point = idle_hook,
  pub readonly splashes: List<Splash> = [],
  pub readonly vessels: List<Vessel>,
  // The tile that the giant sits on at the very end, and how far he has faded across to it.
  pub readonly seat: Tile? = none,
  pub readonly seated: F64 = 0.0,
  haul: Haul? = none,
  casts_seen: Int = 0,
}

pub fn Motion.new(level: Level) -> Motion {
  Motion { vessels: level.boats.map(boat => Vessel(boat.anchorage)) }
}

pub fn Motion.advance(edit self, seconds: F64, voyage: Voyage, aim: Tile?) {
  @time += seconds
  @follow_haul(seconds, voyage.casts)
  for edit splash in @splashes { splash.age += seconds }
  @splashes.retain(splash => splash.age < splash_time)
  for tile in all_tiles {
    @move_tile(seconds, tile, F64(voyage.coast.seabed.heights[tile]))
  }

  @follow_fleet(voyage.level.boats)
  for crew, home in voyage.homes { @vessels[crew].advance(seconds, voyage.coast, home) }
  @seat = voyage.giants_seat()
  @seated = if @seat is none { 0.0 } else { min(@seated + seconds / 2.5, 1.0) }
  @hook = @hook.toward(@hook_goal(aim), easing(seconds, 16.0))
}

// Jumps to where everything would come to rest, for people who have asked for less motion.
pub fn Motion.skip(edit self, voyage: Voyage, aim: Tile?) {
  @advance(60.0, voyage, aim)
  @time = 0.0
  @splashes.clear()
}

pub fn Motion.is_hauling(self) -> Bool { @haul is not none }

// How hard the giant is pulling, from 0 to 1.
pub fn Motion.strain(self) -> F64 {
  haul = @haul else return 0.0
  progress = max(haul.age - plunge_time, 0.0) / (haul_time - plunge_time)
  4.0 * progress * (1.0 - progress)
}

fn Motion.follow_haul(edit self, seconds: F64, casts: [Tile]) {
  if casts.size == @casts_seen + 1 and casts.last() is some(hooked) {
    @haul = Haul { hooked }
    @splashes.push(Splash { at: top(hooked, max(@heights[hooked], sea_level)), age: -plunge_time })
  }

  @casts_seen = casts.size
  if edit @haul is some(haul) { haul.age += seconds }
  if (@haul?.age else 0.0) > haul_time { @haul = none }
}

// Boats come and go while a sea is being charted.
fn Motion.follow_fleet(edit self, boats: [Boat]) {
  @vessels = boats.map(boat => {
    @vessels.first_where(vessel => vessel.anchorage == boat.anchorage) else Vessel(boat.anchorage)
  })
}

// The pull spreads out from the hook, so far tiles start a little later.
fn Motion.move_tile(edit self, seconds: F64, tile: Tile, goal: F64) {
  if @haul is some(haul)
      and haul.age < plunge_time + F64(distance(haul.hooked, tile)) * delay_per_tile {
    return
  }

  before = @heights[tile]
  @heights[tile] += (goal - before) * easing(seconds, 7.0)
  if before <= sea_level < @heights[tile] { @splashes.push(Splash { at: center(tile) }) }
}

fn Motion.hook_goal(self, aim: Tile?) -> Point {
  if @haul is some(haul) {
    return top(haul.hooked, @heights[haul.hooked]).plus(0.0, 3.0)
  }

  bob = (@time * 2.2).sin() * 2.0
  tile = aim else return idle_hook.plus(bob * 2.0, 0.0)
  top(tile, max(@heights[tile], sea_level)).plus(0.0, bob - 24.0)
}

// The share of its remaining way that a thing covers in this time, at any frame rate.
pub fn easing(seconds: F64, briskness: F64) -> F64 { 1.0 - (-briskness * seconds).exp() }
