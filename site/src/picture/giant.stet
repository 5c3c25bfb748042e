// Ummock, who stands in the sea up to his waist, and his rod, line and hook.
import browser
import ./layout { Point }
import ./motion { Motion }
import ./paint { Pen, Shape, fill, ink, rgb, stamp, stroke, trace_oval, white, write }
import ./sprites

const waterline = Point { x: -282.0, y: -182.0 }

const far_arm: List<Shape> = [Shape { color: 0xcf8f1f, line: 27.0, path: "M42 -98Q78 -72 88 -88" }]

const body: List<Shape> = [
  Shape {
    color: 0xedb032,
    path: "M-72 0C-86 -66 -66 -118 -16 -124C32 -128 68 -96 68 -44L66 0Q0 16 -72 0Z",
  },
  Shape {
    color: 0xcf8f1f,
    path: "M-72 0C-80 -40 -76 -76 -58 -100C-62 -60 -54 -24 -40 6Q-58 4 -72 0Z",
  },
  Shape {
    color: 0x2b5d78,
    line: 3.5,
    path: "M-70 -20l11 11l11 -9l11 11l11 -9l11 10l11 -10l11 10l11 -11l11 9l11 -11l11 9l11 -11",
  },
]

const head: List<Shape> = [
  Shape { color: 0x7f9fa8, path: "M-41 -142a8 10 0 1 0 16 0a8 10 0 1 0 -16 0" },
  Shape { color: 0x9dbcc0, path: "M-31 -142a38 38 0 1 0 76 0a38 38 0 1 0 -76 0" },
  Shape {
    color: 0xf4f1e6,
    path: "M-31 -142C-42 -116 -32 -98 -20 -90Q-18 -74 -2 -72Q4 -56 16 -54Q22 -66 34 -72Q46 -80 44 -94C54 -106 52 -126 45 -142C40 -128 28 -132 16 -132C0 -132 -22 -124 -31 -142Z",
  },
  Shape {
    color: 0xd3d6cc,
    line: 1.8,
    path: "M-18 -114q0 12 7 19M2 -100q0 12 6 22M24 -102q3 10 -2 20M38 -116q2 8 -1 15",
  },
  Shape { color: 0x6b4a4a, line: 2.4, path: "M5 -118q11 8 22 -1" },
  Shape { color: 0x84a7ae, path: "M6 -137a12 10.5 0 1 0 24 0a12 10.5 0 1 0 -24 0" },
  Shape { color: 0xf4f1e6, line: 5.0, path: "M-10 -160q7 -5 15 -2M25 -162q8 -3 14 2" },
  Shape { color: 0x5f9a45, path: "M-33 -166C-34 -206 44 -210 46 -168Q8 -178 -33 -166Z" },
  Shape { color: 0x47803a, line: 8.0, path: "M-31 -166Q8 -180 44 -169" },
]

const near_arm: List<Shape> = [
  Shape { color: 0xbd7f17, line: 31.0, path: "M-44 -88Q-38 -30 36 -47" },
  Shape { color: 0xf5c04a, line: 27.0, path: "M-44 -90Q-38 -32 36 -49" },
  Shape {
    color: 0x9dbcc0,
    path: "M40 -54a14 13 0 1 0 28 0a14 13 0 1 0 -28 0M76 -92a13 12 0 1 0 26 0a13 12 0 1 0 -26 0",
  },
  Shape { color: 0x7f9fa8, line: 1.5, path: "M57 -62l7 5M53 -56l8 5M91 -99l7 5M87 -94l8 5" },
]

const at_rest: List<Shape> = [
  Shape { color: 0x2b5d78, line: 38.0, path: "M-38 -2L-14 24L-18 56M36 -2L66 20L70 50" },
  Shape { color: 0x4a2e22, line: 27.0, path: "M-22 76l24 4M66 70l24 4" },
  Shape { color: 0xbd7f17, line: 30.0, path: "M-46 -86Q-62 -36 -12 -32M50 -82Q76 -40 34 -32" },
  Shape { color: 0xf5c04a, line: 26.0, path: "M-46 -87Q-62 -37 -12 -33M50 -83Q76 -41 34 -33" },
  Shape { color: 0x9dbcc0, line: 24.0, path: "M0 -32h22" },
  Shape { color: 0x12303f, line: 2.2, path: "M-7 -151q6 5 12 0M25 -151q6 5 12 0" },
]

// The hook's bend is at the origin, and its eye is `hook_length` above that.
const hook_length = 26.0
const hook_path = "M0 -26v18a7 7 0 1 1 -14 0v-5l4 4"

const hook: List<Shape> = [
  Shape { color: 0x12303f, line: 5.4, path: hook_path },
  Shape { color: 0xfff6df, line: 3.0, path: hook_path },
]

// He leans back as he hauls, and sways a little as he breathes.
fn lean(motion: Motion) -> F64 { (motion.time * 0.9).sin() * 0.012 + motion.strain() * 0.13 }

// Where a point of his figure is in the picture. Leaning slants him, so his waterline stays level.
fn place(motion: Motion, x: F64, y: F64) -> Point { waterline.plus(x + y * lean(motion), y) }

fn rod_tip(motion: Motion) -> Point {
  reach = motion.hook.x * 0.08
  Point {
    x: -45.0 + reach - motion.strain() * 14.0,
    y: -378.0 + reach * 0.5 + motion.strain() * 44.0,
  }
}

pub fn draw_giant(pen: Pen, motion: Motion) {
  for i in 0..3 {
    spread = (motion.time * 0.15 + F64(i) / 3.0) % 1.0
    trace_oval(pen, waterline.plus(-3.0, 0.0), 73.0 + spread * 34.0, 11.0 + spread * 11.0)
    stroke(pen, white.css(0.6 * (1.0 - spread)), 2.0)
  }

  draw_leaning(pen, motion, () => {
    stamp(pen, far_arm, Point {})
    draw_figure(pen)
    draw_eyes(pen, motion)
  })

  draw_rod(pen, motion)
  draw_leaning(pen, motion, () => stamp(pen, near_arm, Point {}))
}

// He dozes on top of his island.
pub fn draw_seated(pen: Pen, seat: Point, time: F64) {
  pen.save()
  pen.translate(seat.x, seat.y)
  pen.scale(0.7, 0.7 + (time * 1.2).sin() * 0.006)
  draw_figure(pen)
  stamp(pen, at_rest, Point {})
  for i in 0..3 {
    rise = (time * 0.2 + F64(i) / 3.0) % 1.0
    write(
      pen,
      "z",
      Point { x: 62.0 + rise * 40.0, y: -170.0 - rise * 56.0 },
      16.0 + rise * 16.0,
      ink.css(1.0 - rise),
    )
  }

  pen.restore()
}

fn draw_figure(pen: Pen) {
  stamp(pen, body, Point {})
  stamp(pen, head, Point {})
  stamp(pen, sprites.pine, Point { x: -8.0, y: -193.0 }, size: 0.8)
}

fn draw_leaning(pen: Pen, motion: Motion, draw: fn()) {
  pen.save()
  pen.transform(1, 0, lean(motion), 1, waterline.x, waterline.y)
  draw()
  pen.restore()
}

// He watches the hook, and screws up his eyes to haul.
fn draw_eyes(pen: Pen, motion: Motion) {
  is_shut = motion.strain() > 0.4 or motion.time % 5.0 > 4.85
  for x in [-1.0, 31.0] {
    eye = Point { x, y: -150.0 }
    trace_oval(pen, eye, 5.5, if is_shut { 1.2 } else { 5.5 })
    fill(pen, (if is_shut { ink } else { white }).css())
    if is_shut { continue }
    gaze = motion.hook.plus(-waterline.x, -waterline.y)
    trace_oval(pen, eye.toward(gaze, 2.4 / max(eye.distance(gaze), 2.4)), 3.0, 3.0)
    fill(pen, ink.css())
  }
}

// The rod is a tree trunk, drawn in short lengths that taper toward its tip.
fn draw_rod(pen: Pen, motion: Motion) {
  butt = place(motion, 30.0, -26.0)
  bend = place(motion, 150.0, -172.0 - motion.strain() * 22.0)
  tip = rod_tip(motion)
  var from = butt
  for i in 1..=12 {
    share = F64(i) / 12.0
    to = butt.toward(bend, share).toward(bend.toward(tip, share), share)
    pen.begin_path()
    pen.move_to(from.x, from.y)
    pen.line_to(to.x, to.y)
    stroke(pen, rgb(0x6b4630).css(), 10.0 - share * 7.5)
    from = to
  }
}

// The line hangs slack until there's a weight on it.
pub fn draw_line(pen: Pen, motion: Motion) {
  tip = rod_tip(motion)
  eye = motion.hook.plus(7.0, -hook_length)
  slack = (1.0 - min(motion.strain() * 3.0, 1.0)) * 0.3
  sag = tip.toward(eye, 0.5).toward(Point { x: tip.x, y: eye.y }, slack)
  pen.begin_path()
  pen.move_to(tip.x, tip.y)
  pen.quadratic_curve_to(sag.x, sag.y, eye.x, eye.y)
  stroke(pen, ink.css(0.35), 2.4)
  stroke(pen, white.css(0.95), 1.2)
  stamp(pen, hook, eye.plus(0.0, hook_length))
}
