// A boat as it's seen: sailing tile by tile to wherever the rules have sent it.
import ../rules/coast { Coast, sailing_from }
import ../rules/hex { Tile, neighbors }
import ../rules/need { Landing }
import ./layout { Point, center }

const speed = 135.0

pub type Vessel {
  pub readonly anchorage: Tile,
  // The tile that it's making for next.
  heading: Tile,
  pub readonly position: Point,
  faces_west: Bool,
  pub readonly opacity: F64 = 0.0,
  pub readonly home: Landing? = none,
  // How much of its house has been built, from 0 to 1.
  pub readonly built: F64 = 0.0,
}

pub fn Vessel.new(anchorage: Tile) -> Vessel {
  position = center(anchorage)
  Vessel { anchorage, heading: anchorage, position, faces_west: position.x > 0.0 }
}

// A boat that's tied up is drawn smaller, so that it doesn't hide the house.
pub fn Vessel.size(self) -> F64 { 1.0 - @built * 0.28 }

pub fn Vessel.side(self) -> F64 {
  if @faces_west { -1.0 } else { 1.0 }
}

pub fn Vessel.advance(edit self, seconds: F64, coast: Coast, home: Landing?) {
  // A boat that land has lifted or shut in can't sail out, so it turns up at its anchorage again.
  if coast.places[@heading] is :land | :lagoon { self = Vessel(@anchorage) }
  if home?.shore != @home?.shore { @built = 0.0 }
  @home = home
  @opacity = min(@opacity + seconds * 2.0, 1.0)
  has_arrived = @sail(seconds * speed, coast, home?.berth else @anchorage)
  if has_arrived and home is not none { @built = min(@built + seconds * 2.5, 1.0) }
}

// Sails as far as `reach` along the shortest course, and returns whether that was far enough.
fn Vessel.sail(edit self, reach: F64, coast: Coast, goal: Tile) -> Bool {
  var left = reach
  loop {
    next = center(@heading)
    gap = @position.distance(next)
    if gap > left {
      @faces_west = next.x < @position.x
      @position = @position.toward(next, left / gap)
      return false
    }

    left -= gap
    @position = next
    if @heading == goal { return true }
    steps = sailing_from(coast.seabed, goal)
    @heading = neighbors(@heading).min_by(tile => steps[tile] else Int.max_value())
      else panic("A tile has no neighbors.")
  }
}
