// The rings for the typed letters, in ink over the snow.
import browser
import math { tau }
import ../camera { Camera }
import ../keyboard { capital }
import ../rings { Ring }
import ../tags { Patch, tag_height }
import ../vector { Vector }
import ./pen { Pen, paint_tag }

const ink = "#1b2447"
const ring_radius = 0.38

// With more than this, a broken ring's gaps would be too small to see on a phone.
const gaps = 6.0

pub fn paint_rings(pen: Pen, camera: Camera, rings: [Ring]) {
  radius = ring_radius * camera.key_size
  places = rings.map(ring => camera.to_screen(ring.point))
  pen.line_width = line_width(camera)
  pen.stroke_style = ink
  for at in 1..places.size { paint_dashes(pen, places[at - 1], places[at], radius) }

  // The broken rings go on top, so that a whole one on the same key can't fill their gaps, and its
  // letter can't hide them.
  paint_layer(pen, camera, rings.filter(ring => not ring.is_broken))
  paint_layer(pen, camera, rings.filter(ring => ring.is_broken))
}

fn line_width(camera: Camera) -> F64 { (camera.key_size * 0.03).clamp(1.5, 3.0) }

fn paint_layer(pen: Pen, camera: Camera, rings: [Ring]) {
  radius = ring_radius * camera.key_size
  for ring in rings {
    place = camera.to_screen(ring.point)
    radii: List<F64> = if ring.is_deep { [radius, radius * 1.16] } else { [radius] }
    if ring.is_broken {
      paint_broken_circles(pen, place, radii, line_width(camera) + 1.0)
    } else {
      for each_radius in radii {
        paint_circle(pen, place, each_radius, line_width(camera), ink)
      }
    }
  }

  for ring in rings {
    paint_letter(pen, camera, ring, camera.to_screen(ring.point) - Vector { y: radius })
  }
}

// The letter stays on the canvas, even if its ring doesn't.
fn paint_letter(pen: Pen, camera: Camera, ring: Ring, top: Vector) {
  height = tag_height(camera)
  (times, width) = if ring.is_deep { (2, 1.8 * height) } else { (1, 1.1 * height) }
  middle = camera.keep_in_view(top - Vector { y: height * 0.3 }, Vector { x: width, y: height })
  patch = Patch { middle, radius: height / 2.0, stretch: (width - height) / 2.0 }
  paint_tag(pen, patch, capital(ring.letter).repeat(times), ink)
}

fn paint_circle(pen: Pen, place: Vector, radius: F64, width: F64, color: Str) {
  pen.line_width = width
  pen.stroke_style = color
  pen.begin_path()
  pen.arc(place.x, place.y, radius, 0, tau)
  pen.stroke()
}

// The pieces lie on a white band, so that the gaps show over a print, an arrow or another ring.
fn paint_broken_circles(pen: Pen, place: Vector, radii: [F64], width: F64) {
  for radius in radii { paint_circle(pen, place, radius, width + 1.5, "#fff") }
  pen.save()
  pen.line_cap = :butt
  for radius in radii {
    piece = tau * radius / (2.0 * gaps)
    pen.set_line_dash([piece, piece])
    pen.line_dash_offset = piece / 2.0
    paint_circle(pen, place, radius, width, ink)
  }

  pen.restore()
}

// The line runs between the edges of two rings.
fn paint_dashes(pen: Pen, from: Vector, to: Vector, radius: F64) {
  gap = Vector.toward((to - from).angle()) * radius
  pen.save()
  pen.set_line_dash([1.0, 7.0])
  pen.begin_path()
  pen.move_to(from.x + gap.x, from.y + gap.y)
  pen.line_to(to.x - gap.x, to.y - gap.y)
  pen.stroke()
  pen.restore()
}
