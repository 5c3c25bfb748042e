// The small things that stand on tiles, each drawn around the middle of a tile's top.
import ./paint { Shape }

pub const sand_grain: List<Shape> = [
  Shape { color: 0xd9b673, line: 1.6, path: "M-13 3h.1M-7 -8h.1M9 -9h.1M14 2h.1M3 11h.1M-5 9h.1" },
]

pub const clay_grain: List<Shape> = [
  Shape { color: 0x9c5535, line: 1.3, path: "M-17 -3q4 -3 8 0t8 0M1 7q4 -3 8 0t8 0" },
]

pub const rock_grain: List<Shape> = [
  Shape { color: 0x5c5b73, path: "M-18 2l3 -8l7 -2l5 8l-7 4zM6 -4l3 -6l6 1l2 6l-6 2z" },
  Shape { color: 0xaaaabd, path: "M-15 -6l7 -2l5 8l-7 -2zM9 -10l6 1l2 6l-5 -2z" },
]

pub const grass: List<Shape> = [
  Shape {
    color: 0x5f9a45,
    line: 1.2,
    path: "M-12 2l-2 -4m2 4l2 -5M9 -6l-2 -4m2 4l2 -5M6 10l-2 -4m2 4l2 -5",
  },
]

pub const pine: List<Shape> = [
  Shape { color: 0x6b4630, line: 2.6, path: "M0 0v-6" },
  Shape { color: 0x2f7d4f, path: "M0 -27l6 10h-3l6 12h-18l6 -12h-3z" },
  Shape { color: 0x1f5f43, path: "M0 -27l6 10h-3l6 12h-8z" },
]

pub const wreck: List<Shape> = [
  Shape {
    color: 0x4a2e22,
    line: 2.0,
    path: "M-3 -4l-6 -20M-14 -16l13 -5M10 3q5 -4 4 -12M15 4q5 -3 5 -9",
  },
  Shape { color: 0xe9dfc8, path: "M-13 -16l11 -4l2 8l-4 -1l-2 5l-3 -4l-2 3z" },
  Shape {
    color: 0x7a4a30,
    path: "M-21 -9q12 6 28 3l-3 4l5 2l-3 3l12 1q-10 7 -24 5q-11 -3 -15 -18z",
  },
  Shape { color: 0x4a2e22, line: 1.0, path: "M-18 -3q10 5 22 2M-13 3q9 3 18 1" },
]

pub const starfish: List<Shape> = [
  Shape {
    color: 0xf0714f,
    line: 1.8,
    path: "M0 0v-3.4M0 0l4 -1M0 0l2.6 2.8M0 0l-2.6 2.8M0 0l-4 -1",
  },
]

pub const crab: List<Shape> = [
  Shape { color: 0xd9452f, line: 1.0, path: "M-6 2l3 -2h6l3 2M-5 -5l2 4M5 -5l-2 4" },
  Shape {
    color: 0xe8563c,
    path: "M-4 -1a4 2.8 0 1 0 8 0a4 2.8 0 1 0 -8 0M-7 -6l3 -1v3zM7 -6l-3 -1v3z",
  },
]

pub const coral: List<Shape> = [
  Shape { color: 0xf58fa3, line: 2.0, path: "M0 0v-10M0 -3q-5 0 -5 -5M0 -4q4 0 5 -5" },
]

pub const kelp: List<Shape> = [
  Shape { color: 0x3f8f56, line: 1.8, path: "M0 0q-3 -3 0 -6t0 -6M4 1q3 -3 0 -5t1 -4" },
]

pub const anchor_size = 18.0

pub const anchor: List<Shape> = [
  Shape {
    color: 0xffffff,
    line: 1.7,
    path: "M0 -5v13M-4 -2h8M-8 2q1 6 8 6t8 -6M-2 -7a2 2 0 1 0 4 0a2 2 0 1 0 -4 0",
  },
]
