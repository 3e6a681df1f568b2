// The robin itself, which is seen from the side however the keyboard is turned.
import browser
import math { tau }
import ../camera { Camera }
import ../robin { Pose }
import ./pen { Pen, at, disc, glow, units_per_key }

pub fn paint_robin(pen: Pen, camera: Camera, pose: Pose, seconds: F64) {
  at(pen, camera, pose.point, 0.0, () => {
    pen.save()
    pen.scale(1.0, 0.35)
    glow(pen, 0.0, 0.0, 46.0, "30 40 90", 0.4 / (1.0 + pose.height * pose.height))
    pen.restore()
    pen.translate(0.0, -pose.height * units_per_key)
    if pose.heading.turned(camera.angle).x < 0.0 { pen.scale(-1.0, 1.0) }
    if not pose.is_flying { paint_legs(pen) }
    paint_body(pen)
    paint_wing(pen, if pose.is_flying { 0.5 + (seconds * 45.0).sin() } else { -0.25 })
  })
}

fn paint_legs(pen: Pen) {
  pen.begin_path()
  for x in [-7.0, 8.0] {
    pen.move_to(x - 2.0, -20.0)
    pen.line_to(x, 0.0)
    pen.line_to(x + 9.0, 1.0)
  }

  pen.line_width = 3
  pen.stroke_style = "#5a3a28"
  pen.stroke()
}

fn paint_body(pen: Pen) {
  oval(pen, -42.0, -58.0, (24.0, 7.0), 0.55, "#6b4a33")
  triangle(pen, [(36.0, -80.0), (53.0, -75.0), (37.0, -70.0)], "#3a2a22")
  pen.save()
  pen.begin_path()
  pen.ellipse(0.0, -46.0, 36.0, 32.0, -0.3, 0, tau)
  pen.move_to(40.0, -73.0)
  pen.arc(17.0, -73.0, 23.0, 0, tau)
  pen.fill_style = "#8d6746"
  pen.fill()
  pen.clip()
  disc(pen, 8.0, -18.0, 30.0, "#f6efe4")
  oval(pen, 29.0, -60.0, (23.0, 29.0), 0.1, "#ec6a2c")
  pen.restore()
  disc(pen, 24.0, -78.0, 3.8, "#1c1512")
  disc(pen, 25.2, -79.3, 1.2, "#fff")
}

fn paint_wing(pen: Pen, angle: F64) {
  pen.translate(2.0, -55.0)
  pen.rotate(angle)
  oval(pen, -20.0, 2.0, (26.0, 14.0), 0.0, "#6b4a33")
}

fn oval(pen: Pen, x: F64, y: F64, radii: (F64, F64), angle: F64, color: Str) {
  pen.begin_path()
  pen.ellipse(x, y, radii.0, radii.1, angle, 0, tau)
  pen.fill_style = color
  pen.fill()
}

fn triangle(pen: Pen, corners: [(F64, F64)], color: Str) {
  pen.begin_path()
  for (x, y) in corners { pen.line_to(x, y) }
  pen.fill_style = color
  pen.fill()
}
