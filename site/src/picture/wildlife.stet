// Fish and gulls, which take no part in the game.
import browser
import ./layout { Point, horizon }
import ./paint { Pen, Shape, ink, scatter, stamp, stroke }

const fish: List<Shape> = [
  Shape { color: 0xbfeaf2, path: "M5 0q-4 -4 -9 -.6l-3 -2v5.2l3 -2q5 3.4 9 -.6z" },
]

// Two shoals circle the sea in opposite directions.
pub fn draw_fish(pen: Pen, time: F64) {
  for i in 0..14 {
    turn = if i % 2 == 0 { 1.0 } else { -1.0 }
    angle = turn * time * 0.045 + 1.6 + turn * 0.75 + scatter(i, 7) * 0.2
    reach = 0.92 + scatter(i, 8) * 0.16
    pen.save()
    pen.global_alpha = 0.35
    pen.translate(angle.cos() * 330.0 * reach, angle.sin() * 190.0 * reach + 14.0)
    pen.rotate(
      (turn * angle.cos() * 190.0).atan2(-turn * angle.sin() * 330.0)
        + (time * 5.0 + F64(i)).sin() * 0.12
    )
    stamp(pen, fish, Point {})
    pen.restore()
  }
}

pub fn draw_gulls(pen: Pen, time: F64) {
  for i in 0..3 {
    angle = time * 0.22 + F64(i) * 0.7
    x = 110.0 + angle.cos() * 80.0
    y = horizon - 50.0 - F64(i) * 12.0 + angle.sin() * 14.0
    flap = (time * 4.0 + F64(i) * 2.0).sin() * 2.5
    pen.begin_path()
    pen.move_to(x - 7.0, y - flap)
    pen.quadratic_curve_to(x - 3.0, y - 4.0, x, y)
    pen.quadratic_curve_to(x + 3.0, y - 4.0, x + 7.0, y - flap)
    stroke(pen, ink.css(0.55), 1.1)
  }
}
