// The marks that the robin pressed into the snow. Each is drawn at the origin, facing along x.
import browser
import math { pi }
import ../vector { Vector }
import ./pen { Pen, disc, glow }

pub fn paint_print(pen: Pen, is_deep: Bool) {
  if is_deep { paint_hollow(pen) } else { paint_dent(pen) }
  trace_feet(pen)
  pen.line_width = 8
  pen.stroke_style = if is_deep { "rgb(40 60 125 / 0.4)" } else { "rgb(135 160 215 / 0.45)" }
  pen.stroke()
  pen.line_width = if is_deep { 4.6 } else { 3.4 }
  pen.stroke_style = if is_deep { "#101c48" } else { "#4c66a8" }
  pen.stroke()
}

fn paint_dent(pen: Pen) {
  disc(pen, 0.0, 0.0, 26.0, "#f7faff")
  glow(pen, 0.0, 0.0, 33.0, "140 165 220", 0.5)
}

// Landing twice sinks the robin to its belly, and throws up a rim.
fn paint_hollow(pen: Pen) {
  glow(pen, 0.0, 0.0, 48.0, "90 115 185", 0.75)
  disc(pen, 0.0, 0.0, 33.0, "#fff")
  disc(pen, 0.0, 0.0, 29.0, "#a9bde8")
  disc(pen, 0.0, 0.0, 25.0, "#6c86c6")
  glow(pen, 0.0, 0.0, 28.0, "36 54 120", 0.8)
}

// A robin hops with its feet together. Each has three toes in front and one behind.
fn trace_feet(pen: Pen) {
  pen.begin_path()
  for side in [-1.0, 1.0] {
    heel = Vector { x: -3.0, y: side * 10.5 }
    for (angle, length) in [(-0.52, 15.0), (0.0, 21.0), (0.52, 15.0), (pi, 13.0)] {
      toe = heel + Vector.toward(angle + side * 0.1) * length
      pen.move_to(heel.x, heel.y)
      pen.line_to(toe.x, toe.y)
    }
  }
}

// Where the robin took flight, the tips of its feathers brushed the snow on either side.
pub fn paint_wing_marks(pen: Pen) {
  pen.begin_path()
  for side in [-1.0, 1.0] {
    for feather in 0..6 {
      angle = side * (1.05 + 0.22 * F64(feather))
      root = Vector.toward(angle) * 36.0
      bow = Vector.toward(angle - side * 0.06) * 56.0
      tip = Vector.toward(angle + side * 0.12) * (82.0 - 5.5 * F64(feather))
      pen.move_to(root.x, root.y)
      pen.quadratic_curve_to(bow.x, bow.y, tip.x, tip.y)
    }
  }

  pen.line_width = 8
  pen.stroke_style = "rgb(150 172 222 / 0.45)"
  pen.stroke()
  pen.line_width = 2.6
  pen.stroke_style = "#7f99d2"
  pen.stroke()
}
