// Draws the tiles: first what shows through the water, and later what stands above it.
import browser
import ../rules/hex { Tile }
import ../rules/seabed { Ground, Material, deepest }
import ./layout { Point, half_depth, half_width, sea_level, top }
import ./paint {
  Color, Pen, Shape, fill, ink, rgb, scatter, stamp, stroke, trace_hexagon, trace_polygon, white,
}
import ./sprites

pub const deep_water = rgb(0x14587f)
const shallow_water = rgb(0x1fc0e2)
const turf = rgb(0x86bd5a)

table color_of(material: Material) -> Color {
  :sand => rgb(0xf5dfa6)
  :clay => rgb(0xc9784a)
  :rock => rgb(0x7f7f96)
}

// The color that things fade into at a height, and how far they fade.
fn haze_at(height: F64) -> (Color, F64) {
  depth = ((0.0 - height) / 3.0).clamp(0.0, 1.0)
  wetness = (1.0 - height).clamp(0.0, 1.0)
  (shallow_water.mix(deep_water, depth), wetness * 0.62 + depth * 0.33)
}

pub fn draw_sunken(pen: Pen, tile: Tile, ground: Ground, height: F64) {
  shown = min(height, sea_level)
  (water, haze) = haze_at(shown)
  color =
    color_of(ground.material).mix(water, if ground.material == :sand { haze } else { haze * 0.62 })
  at = top(tile, shown)
  draw_sides(pen, at, top(tile, F64(deepest)).y - at.y, color.mix(deep_water, 0.3))
  draw_top(pen, at, color)
  if height > sea_level { return }
  draw_grain(pen, ground.material, at, haze, water)
  draw_life(pen, tile, ground, at, height)
}

pub fn draw_risen(pen: Pen, tile: Tile, ground: Ground, height: F64) {
  color = color_of(ground.material)
  at = top(tile, height)
  draw_sides(pen, at, top(tile, sea_level).y - at.y, color)
  draw_strata(pen, tile, height)

  // Clay grows turf once it's dry, and all ground is paler the higher it stands.
  surface = if ground.material == :clay {
    color.mix(turf, (height * 2.0 - 1.0).clamp(0.0, 1.0))
  } else {
    color
  }

  draw_top(pen, at, surface.mix(white, (height - 1.0) * 0.07))
  if ground.material == :clay {
    stamp(pen, sprites.grass, at)
  } else {
    draw_grain(pen, ground.material, at, 0.0, white)
  }

  draw_life(pen, tile, ground, at, height)
}

fn draw_top(pen: Pen, at: Point, color: Color) {
  trace_hexagon(pen, at)
  fill(pen, color.css())
  stroke(pen, color.mix(ink, 0.18).css(), 0.8)
}

// The two faces that look south. The light comes from the east.
fn draw_sides(pen: Pen, at: Point, drop: F64, color: Color) {
  if drop <= 0.0 { return }
  front = at.plus(0.0, half_depth)
  for (side, shade) in [(-1.0, 0.34), (1.0, 0.17)] {
    corner = at.plus(side * half_width, half_depth / 2.0)
    trace_polygon(pen, [corner, front, front.plus(0.0, drop), corner.plus(0.0, drop)])
    fill(pen, color.mix(rgb(0x33284a), shade).css())
  }
}

// A line at each step, so that a cliff's height can be counted.
fn draw_strata(pen: Pen, tile: Tile, height: F64) {
  pen.begin_path()
  var step = 1.0
  while step < height - 0.1 {
    at = top(tile, step)
    pen.move_to(at.x - half_width, at.y + half_depth / 2.0)
    pen.line_to(at.x, at.y + half_depth)
    pen.line_to(at.x + half_width, at.y + half_depth / 2.0)
    step += 1.0
  }

  stroke(pen, ink.css(0.22), 0.8)
}

fn draw_grain(pen: Pen, material: Material, at: Point, haze: F64, water: Color) {
  match material {
    :sand => if haze < 0.9 {
      stamp(pen, sprites.sand_grain, at, haze: haze, haze_color: water)
    }
    :clay => stamp(pen, sprites.clay_grain, at, haze: haze * 0.7, haze_color: water)
    :rock => stamp(pen, sprites.rock_grain, at, haze: haze * 0.6, haze_color: water)
  }
}

// Whatever lives on a tile rides up with it, and gets its color back as it nears the surface.
fn draw_life(pen: Pen, tile: Tile, ground: Ground, at: Point, height: F64) {
  (water, haze) = haze_at(height)
  match ground.feature {
    :forest => for (x, y, size) in [(2.0, -6.0, 0.9), (-12.0, 4.0, 0.8), (11.0, 8.0, 0.72)] {
      stamp(
        pen,
        sprites.pine,
        at.plus(x, y),
        size: size * (1.0 - haze * 0.3),
        haze: haze * 0.45,
        haze_color: water,
      )
    }
    :wreck => stamp(pen, sprites.wreck, at, haze: haze * 0.45, haze_color: water)
    :bare => {
      // In the deeps, a crab would only look like a smudge.
      if haze > 0.9 { return }
      spot = at.plus(scatter(tile, 1) * 20.0 - 10.0, scatter(tile, 2) * 6.0 + 6.0)
      stamp(pen, creature_on(tile, ground.material), spot, haze: haze * 0.6, haze_color: water)
    }
  }
}

fn creature_on(tile: Tile, material: Material) -> [Shape] {
  luck = scatter(tile)
  match material {
    :sand if luck < 0.08 => sprites.starfish
    :sand if luck < 0.15 => sprites.crab
    :clay if luck < 0.4 => sprites.kelp
    :rock if luck < 0.4 => sprites.coral
    else => []
  }
}
