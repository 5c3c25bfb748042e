// Colors, and the few strokes that the whole picture is made of.
import browser
import math { tau }
import ./layout { Point, half_depth, half_width }

pub type Pen = CanvasRenderingContext2D

pub data Color { red: F64, green: F64, blue: F64 }

pub fn rgb(hex: Int) -> Color {
  Color { red: F64(hex >> 16), green: F64((hex >> 8) & 0xff), blue: F64(hex & 0xff) }
}

pub const white = rgb(0xffffff)
pub const ink = rgb(0x12303f)

pub fn Color.mix(self, other: Color, share: F64) -> Color {
  Color {
    red: @red + (other.red - @red) * share,
    green: @green + (other.green - @green) * share,
    blue: @blue + (other.blue - @blue) * share,
  }
}

pub fn Color.css(self, opacity: F64 = 1.0) -> Text {
  "rgb({@red.round()} {@green.round()} {@blue.round()} / {opacity.to_fixed(2)})"
}

// A part of a small drawing, as an SVG path. It's filled, unless it has a line width.
pub data Shape { color: Int, path: Text, line: F64 = 0.0 }

// Draws shapes around a point. `haze` is how far their colors fade into `haze_color`.
pub fn stamp(
  pen: Pen,
  shapes: [Shape],
  at: Point,
  size: F64 = 1.0,
  haze: F64 = 0.0,
  haze_color: Color = white,
) {
  pen.save()
  pen.translate(at.x, at.y)
  pen.scale(size, size)
  for shape in shapes {
    color = rgb(shape.color).mix(haze_color, haze).css()
    if shape.line > 0.0 {
      outline(pen, color, shape.line, Path2D(shape.path))
    } else {
      pen.fill_style = color
      pen.fill(Path2D(shape.path), :nonzero)
    }
  }

  pen.restore()
}

pub fn faded(pen: Pen, opacity: F64, draw: fn()) {
  if opacity <= 0.0 { return }
  pen.global_alpha = opacity
  draw()
  pen.global_alpha = 1
}

fn outline(pen: Pen, color: Str, width: F64, path: Path2D) {
  pen.stroke_style = color
  pen.line_width = width
  pen.stroke(path)
}

pub fn fill(pen: Pen, color: Str) {
  pen.fill_style = color
  pen.fill()
}

pub fn stroke(pen: Pen, color: Str, width: F64) {
  pen.stroke_style = color
  pen.line_width = width
  pen.stroke()
}

pub fn trace_polygon(pen: Pen, corners: [Point]) {
  pen.begin_path()
  for corner in corners { pen.line_to(corner.x, corner.y) }
  pen.close_path()
}

pub fn trace_hexagon(pen: Pen, at: Point, size: F64 = 1.0) {
  (x, y) = (half_width * size, half_depth * size)
  trace_polygon(pen, [
    at.plus(0.0, -y), at.plus(x, -y / 2.0), at.plus(x, y / 2.0),
    at.plus(0.0, y), at.plus(-x, y / 2.0), at.plus(-x, -y / 2.0),
  ])
}

pub fn trace_oval(pen: Pen, at: Point, across: F64, down: F64) {
  pen.begin_path()
  pen.ellipse(at.x, at.y, across, down, 0, 0, tau)
}

pub fn trace_pill(pen: Pen, at: Point, across: F64, down: F64) {
  pen.begin_path()
  pen.round_rect(at.x - across, at.y - down, 2.0 * across, 2.0 * down, down)
}

// A system's own font may have figures that are too wide for their labels.
pub fn write(pen: Pen, text: Str, at: Point, size: F64, color: Str) {
  pen.font = "bold {size}px Arial, Helvetica, Roboto, sans-serif"
  pen.text_align = :center
  pen.text_baseline = :middle
  pen.fill_style = color
  pen.fill_text(text, at.x, at.y)
}

// A number from 0 to 1 that looks random, and is the same in every frame.
pub fn scatter(seed: Int, salt: Int = 0) -> F64 {
  wave = (F64(seed) * 12.9898 + F64(salt) * 78.233).sin() * 43758.5453
  wave - wave.floor()
}
