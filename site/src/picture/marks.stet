// The marks that show what a cast or an edit would do, and the spray that a cast throws up.
import browser
import ../rules/forecast { Forecast }
import ../rules/hex { Tile }
import ../rules/preview { Preview }
import ../rules/seabed { deepest, signed }
import ./labels { Label }
import ./layout { Point, half_depth, half_width, widest_ring }
import ./motion { Splash, splash_time }
import ./paint {
  Pen, fill, ink, rgb, stamp, stroke, trace_hexagon, trace_oval, trace_pill, white, write,
}
import ./sprites

const gold = rgb(0xffd23f)
const warning = rgb(0xff6b57)

// A tile that would rise gets an arrow, which is gold if it would come out of the water.
pub fn draw_pull(pen: Pen, forecast: Forecast, tile: Tile, at: Point) {
  claim (stroke called) == forecast.rising.has(tile)
  claim (fill called) == (forecast.rising.has(tile) and forecast.surfacing.has(tile))

  if not forecast.rising.has(tile) { return }
  is_surfacing = forecast.surfacing.has(tile)
  if is_surfacing {
    trace_hexagon(pen, at, size: 0.86)
    fill(pen, gold.css(0.3))
    stroke(pen, gold.css(), 1.4)
  }

  pen.begin_path()
  for (x, y) in [(-4.0, -10.5), (0.0, -14.0), (4.0, -10.5)] { pen.line_to(at.x + x, at.y + y) }
  stroke(pen, ink.css(0.35), 3.2)
  stroke(pen, if is_surfacing { gold.css() } else { white.css(0.85) }, 1.7)
}

// A tile that an edit would sink is shaded, and gets an arrow that points down.
pub fn draw_slump(pen: Pen, preview: Preview, tile: Tile, at: Point) {
  claim (stroke called) == preview.sinking().has(tile)

  if not preview.sinking().has(tile) { return }
  trace_hexagon(pen, at, size: 0.86)
  fill(pen, ink.css(0.3))
  pen.begin_path()
  for (x, y) in [(-4.0, -14.0), (0.0, -10.5), (4.0, -14.0)] { pen.line_to(at.x + x, at.y + y) }
  stroke(pen, ink.css(0.6), 3.6)
  stroke(pen, white.css(), 2.0)
}

// The rest of a wide brush is outlined more thinly than the tile that's aimed at.
pub fn draw_brush(pen: Pen, preview: Preview, tile: Tile, at: Point) {
  claim (stroke called) == (preview.laid().has(tile) and tile != preview.aimed)

  if not preview.laid().has(tile) or tile == preview.aimed { return }
  trace_hexagon(pen, at)
  stroke(pen, ink.css(0.6), 3.6)
  stroke(pen, white.css(), 2.0)
}

pub fn draw_aim(pen: Pen, preview: Preview, at: Point) {
  trace_hexagon(pen, at)
  stroke(pen, ink.css(0.6), 5.0)
  stroke(pen, (if preview.is_refused() { warning } else { white }).css(), 2.6)
}

pub fn draw_hint(pen: Pen, at: Point, time: F64) {
  size = widest_ring - (1.0 - (time * 4.0).sin()) * 0.06
  trace_oval(pen, at, half_width * size, half_depth * size)
  stroke(pen, ink.css(0.7), 7.0)
  stroke(pen, gold.css(), 4.0)
}

pub fn draw_height(pen: Pen, height: Int, label: Label) {
  claim before write(_, text, _, _, _) { text == signed(height) }
  claim write.calls.size == 1

  if height == deepest {
    return write(pen, signed(height), label.text_at(), label.size, white.css(0.35))
  }

  (paper, figure) = if height > 0 { (white, ink) } else { (ink, white) }
  trace_pill(pen, label.at, label.across, label.down)
  fill(pen, paper.css(0.7))
  write(pen, signed(height), label.text_at(), label.size, figure.css())
}

pub fn draw_anchor(pen: Pen, label: Label) {
  trace_oval(pen, label.at, label.across, label.down)
  fill(pen, ink.css(0.85))
  stamp(pen, sprites.anchor, label.at, size: label.size / sprites.anchor_size)
}

pub fn draw_splash(pen: Pen, splash: Splash) {
  if splash.age < 0.0 { return }
  progress = splash.age / splash_time
  spray = white.css(0.85 * (1.0 - progress))
  trace_oval(pen, splash.at, 12.0 + progress * 30.0, 8.0 + progress * 20.0)
  stroke(pen, spray, 1.6)
  leap = 100.0 * progress * (1.0 - progress)
  for i in 0..7 {
    angle = F64(i) * 0.9 + splash.at.x
    reach = 14.0 + progress * 22.0
    trace_oval(pen, splash.at.plus(angle.cos() * reach, angle.sin() * reach * 0.7 - leap), 1.8, 2.2)
    fill(pen, spray)
  }
}
