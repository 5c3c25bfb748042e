// The sky, and the open sea that runs out to it.
import browser
import ./layout { Camera, Point, horizon }
import ./paint { Pen, Shape, fill, rgb, scatter, stamp, stroke, trace_oval, white }
import ./terrain { deep_water }

const cloud: List<Shape> = [
  Shape {
    color: 0xffffff,
    path: "M-50 0a13 13 0 0 1 16 -15a20 20 0 0 1 37 -9a16 16 0 0 1 28 9a12 12 0 0 1 19 15z",
  },
]

const sun = Point { x: 235.0, y: horizon - 46.0 }
const glow = rgb(0xffe3b8)

pub fn draw_backdrop(pen: Pen, camera: Camera, time: F64) {
  near = camera.to_picture(0.0, 0.0)
  far = camera.to_picture(camera.width, camera.height)
  draw_sky(pen, near, far)
  draw_clouds(pen, near.x - 80.0, far.x + 80.0, time)

  sea = pen.create_linear_gradient(0, horizon, 0, 320)
  sea.add_color_stop(0, "#7cc0cc")
  sea.add_color_stop(0.07, "#2b7fa0")
  sea.add_color_stop(0.25, deep_water.css())
  sea.add_color_stop(1, "#0f466b")
  pen.fill_style = sea
  pen.fill_rect(near.x, horizon, far.x - near.x, far.y - horizon)
  draw_sun_path(pen, time)
}

fn draw_sky(pen: Pen, near: Point, far: Point) {
  sky = pen.create_linear_gradient(0, horizon - 230.0, 0, horizon)
  sky.add_color_stop(0, "#79bcdc")
  sky.add_color_stop(0.6, "#c9e4e2")
  sky.add_color_stop(1, glow.css())
  pen.fill_style = sky
  pen.fill_rect(near.x, near.y, far.x - near.x, horizon - near.y + 1.0)
  for (radius, opacity) in [(58.0, 0.16), (41.0, 0.26), (27.0, 1.0)] {
    trace_oval(pen, sun, radius, radius)
    fill(pen, rgb(0xfff6d9).css(opacity))
  }
}

fn draw_clouds(pen: Pen, left: F64, right: F64, time: F64) {
  pen.global_alpha = 0.7
  for i in 0..5 {
    size = 0.5 + scatter(i, 3) * 0.7
    drift = (F64(i) / 5.0 + time * size * 0.003) % 1.0
    stamp(
      pen,
      cloud,
      Point { x: left + drift * (right - left), y: horizon + 45.0 - size * 135.0 },
      size: size,
    )
  }

  pen.global_alpha = 1
}

fn draw_sun_path(pen: Pen, time: F64) {
  for i in 0..8 {
    half = 24.0 - F64(i) * 2.0 + (time * 1.3 + F64(i) * 2.1).sin() * 7.0
    y = horizon + 3.0 + F64(i) * 5.5
    pen.begin_path()
    pen.move_to(sun.x - half, y)
    pen.line_to(sun.x + half, y)
    stroke(pen, glow.css(0.7 - F64(i) * 0.08), 1.6)
  }
}

// Small waves that come and go all over the surface.
pub fn draw_waves(pen: Pen, time: F64) {
  for i in 0..70 {
    phase = time * 0.7 + scatter(i, 4) * 20.0
    if phase.sin() <= 0.0 { continue }
    x = scatter(i, 5) * 1300.0 - 650.0 - phase.cos() * 5.0
    y = horizon + 20.0 + scatter(i, 6) * 520.0
    pen.begin_path()
    pen.move_to(x - 8.0, y)
    pen.quadratic_curve_to(x - 3.0, y + 1.0, x, y - 2.0)
    pen.quadratic_curve_to(x + 3.0, y + 1.0, x + 8.0, y)
    stroke(pen, white.css(phase.sin() * 0.26), 1.1)
  }
}
