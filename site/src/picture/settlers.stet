// Draws the boats and the houses. Each crew has a color and a number, which its card has too.
import browser
import ./labels { Marker }
import ./layout { Point }
import ./paint {
  Pen, Shape, fill, rgb, stamp, stroke, trace_oval, trace_pill, trace_polygon, white, write,
}
import ./vessel { Vessel }

const crew_colors = [0xe2492f, 0x8a4fd0, 0xd6338a, 0x1f8a5b]

const hull: List<Shape> = [
  Shape { color: 0x4a2e22, line: 1.8, path: "M-1 -2v-38" },
  Shape { color: 0xfff6df, path: "M-3 -35q-3 14 -13 24h13z" },
  Shape { color: 0x2b5d78, path: "M-16 -2a3.5 5 0 0 1 7 0zM8 -2a3.5 5 0 0 1 7 0z" },
  Shape { color: 0xe8b48c, line: 4.6, path: "M-12.5 -8h.1M11.5 -8h.1" },
  Shape { color: 0x8a5634, path: "M-21 -6q20 7 44 -2q-4 15 -16 15h-15q-10 0 -13 -13z" },
  Shape { color: 0xf0d9a8, line: 1.6, path: "M-21 -6q20 7 44 -2" },
]

const walls: List<Shape> = [
  Shape { color: 0xfff9ea, path: "M-10 4v-11l6 -7l6 7v13z" },
  Shape { color: 0xe2d3b6, path: "M2 6v-13l10 -3v12z" },
  Shape { color: 0x4a2e22, path: "M-6 4.6v-7h4v7.7zM5.5 -4l3.5 -1v3.5l-3.5 1z" },
]

pub fn draw_boat(pen: Pen, crew: Int, vessel: Vessel, at: Point, time: F64) {
  swell = time * 1.7 + F64(crew) * 2.0
  sail = Shape { color: crew_colors[crew], path: "M1 -39q20 10 18 29h-18z" }
  pen.save()
  pen.global_alpha = vessel.opacity
  pen.translate(at.x, at.y)
  pen.scale(vessel.size(), vessel.size())
  trace_oval(pen, Point { y: 5.0 }, 22.0 + swell.sin() * 1.5, 5.5)
  fill(pen, white.css(0.35))
  pen.translate(0, swell.sin())
  pen.rotate(swell.cos() * 0.05)
  pen.scale(vessel.side(), 1)
  stamp(pen, [sail], Point {})
  stamp(pen, hull, Point {})
  pen.restore()
}

pub fn draw_house(pen: Pen, crew: Int, at: Point, built: F64, time: F64) {
  color = crew_colors[crew]
  stamp(pen, walls, at, size: built)
  stamp(pen, [Shape { color, path: "M-12 -6l8 -10l11 -3l7 9l-11 4l-7 -7l-6 8z" }], at, size: built)
  if built < 1.0 { return }
  for puff in 0..3 {
    rise = (time * 0.3 + F64(puff) / 3.0) % 1.0
    trace_oval(
      pen,
      at.plus(-3.0 - rise * 8.0, -19.0 - rise * 18.0),
      1.5 + rise * 3.0,
      1.5 + rise * 3.0,
    )
    fill(pen, white.css(0.6 * (1.0 - rise)))
  }
}

pub fn draw_marker(pen: Pen, marker: Marker) {
  Marker { kind, crew, label, .. } = marker
  (at, across, down) = (label.at, label.across, label.down)
  color = rgb(crew_colors[crew]).css()
  match kind {
    :sail => {
      trace_oval(pen, at, across, down)
      fill(pen, color)
      stroke(pen, white.css(), 0.8)
    }
    :flag => {
      trace_polygon(pen, [
        at.plus(-across, -down),
        at.plus(across, -down),
        at.plus(across - 1.5, 0.0),
        at.plus(across, down),
        at.plus(-across, down),
      ])
      fill(pen, color)
    }
    :prospect => {
      trace_pill(pen, at, across, down)
      fill(pen, white.css(0.9))
      stroke(pen, color, 1.3)
    }
  }

  (text, figure) = if kind == :prospect {
    ("{crew + 1}?", color)
  } else {
    ("{crew + 1}", white.css())
  }

  write(pen, text, label.text_at(), label.size, figure)
}

pub fn draw_pole(pen: Pen, marker: Marker) {
  label = marker.label
  tip = if marker.kind == :flag { label.at.plus(-label.across, -label.down) } else { label.at }
  trace_polygon(pen, [marker.foot, tip])
  stroke(pen, rgb(0x4a2e22).css(), 1.3)
}
