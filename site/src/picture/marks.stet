// The marks that show what a cast would do.
import browser
import ../rules/forecast { Forecast }
import ../rules/hex { Tile }
import ./layout { Point }
import ./paint { Pen, fill, ink, rgb, stroke, trace_hexagon, white }

const gold = rgb(0xffd23f)
const warning = rgb(0xff6b57)

// A tile that would rise gets an arrow, which is gold if it would come out of the water.
pub fn draw_pull(pen: Pen, forecast: Forecast, tile: Tile, at: Point) {
  if not forecast.rising.has(tile) { return }
  is_surfacing = forecast.surfacing.has(tile)
  color = if is_surfacing { gold } else { white }
  trace_hexagon(pen, at, size: 0.86)
  fill(pen, color.css(if is_surfacing { 0.3 } else { 0.1 }))
  stroke(pen, color.css(if is_surfacing { 1.0 } else { 0.45 }), 1.2)
  pen.begin_path()
  for (x, y) in [(-4.5, -10.0), (0.0, -14.0), (4.5, -10.0)] { pen.line_to(at.x + x, at.y + y) }
  stroke(pen, ink.css(0.4), 3.6)
  stroke(pen, color.css(), 2.0)
}

pub fn draw_aim(pen: Pen, forecast: Forecast, at: Point) {
  trace_hexagon(pen, at)
  stroke(pen, ink.css(0.6), 5.0)
  stroke(pen, (if forecast.snag is none { white } else { warning }).css(), 2.6)
}
