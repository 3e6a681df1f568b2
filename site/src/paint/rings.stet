// The player's sketch, in ink over the snow.
import browser
import math { tau }
import ../camera { Camera }
import ../keyboard { capital }
import ../sketch { Ring }
import ../tags { Patch, tag_height }
import ../vector { Vector }
import ./pen { Pen, paint_tag }

const ink = "#1b2447"
const ring_radius = 0.38

pub fn paint_sketch(pen: Pen, camera: Camera, rings: [Ring]) {
  radius = ring_radius * camera.key_size
  places = rings.map(ring => camera.to_screen(ring.point))
  pen.line_width = (camera.key_size * 0.03).clamp(1.5, 3.0)
  pen.stroke_style = ink
  for at in 1..places.size { paint_dashes(pen, places[at - 1], places[at], radius) }
  for at, ring in rings {
    paint_circle(pen, places[at], radius)
    if ring.is_deep { paint_circle(pen, places[at], radius * 1.16) }
  }

  for at, ring in rings {
    paint_letter(pen, camera, ring, places[at] - Vector { y: radius })
  }
}

// The letter stays on the canvas, even if its ring doesn't.
fn paint_letter(pen: Pen, camera: Camera, ring: Ring, top: Vector) {
  height = tag_height(camera)
  (times, width) = if ring.is_deep { (2, 1.8 * height) } else { (1, 1.1 * height) }
  middle = camera.keep_in_view(top - Vector { y: height * 0.3 }, Vector { x: width, y: height })
  patch = Patch { middle, radius: height / 2.0, stretch: (width - height) / 2.0 }
  paint_tag(pen, patch, capital(ring.letter).repeat(times), ink)
}

fn paint_circle(pen: Pen, place: Vector, radius: F64) {
  pen.begin_path()
  pen.arc(place.x, place.y, radius, 0, tau)
  pen.stroke()
}

// The line runs between the edges of two rings.
fn paint_dashes(pen: Pen, from: Vector, to: Vector, radius: F64) {
  gap = Vector.toward((to - from).angle()) * radius
  pen.save()
  pen.set_line_dash([1.0, 7.0])
  pen.begin_path()
  pen.move_to(from.x + gap.x, from.y + gap.y)
  pen.line_to(to.x - gap.x, to.y - gap.y)
  pen.stroke()
  pen.restore()
}
