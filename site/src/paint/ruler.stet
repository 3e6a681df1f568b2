// The ruler, which gives the field's scale.
import browser
import ../camera { Camera, caption_height }
import ../vector { Vector }
import ./pen { Pen, set_font }

// "Angle unknown" has this many pixels at the right, and the ruler's own words need this many.
const caption_width = 120.0
const words_width = 42.0

// While closer, the ruler may lie over a dark key, so it has a pale edge.
const halo = "#eef3fd"

// A bar as long as the step from one key to the next, since nothing else gives the scale. If it's
// too long to share its line with "Angle unknown", its words go inside it, and then it moves up.
pub fn paint_ruler(pen: Pen, camera: Camera) {
  (left, right) = (12.0, 12.0 + camera.key_size)
  room = camera.size.x - caption_width - right
  y = camera.size.y - 6.0 - (if room < 0.0 { caption_height } else { 0.0 })
  pen.begin_path()
  pen.move_to(left, y - 5.0)
  pen.line_to(left, y)
  pen.line_to(right, y)
  pen.line_to(right, y - 5.0)
  for (width, color) in [(4.0, halo), (2.0, "#4c66a8")] {
    pen.line_width = width
    pen.stroke_style = color
    pen.stroke()
  }

  words = if room < words_width {
    Vector { x: left + 6.0, y: y - 8.0 }
  } else {
    Vector { x: right + 6.0, y: y - 1.0 }
  }

  set_font(pen, 12.0)
  pen.text_align = :left
  pen.line_width = 2
  pen.stroke_style = halo
  pen.stroke_text("1 key", words.x, words.y)
  pen.fill_style = "#3c5391"
  pen.fill_text("1 key", words.x, words.y)
}
