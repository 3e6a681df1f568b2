// The writing on the field: the order of the prints, the missing letters and the scale.
import browser
import ../camera { Camera, caption_height }
import ../field { Field }
import ../tags { Tag, tags_on }
import ../vector { Vector }
import ./pen { Pen, paint_tag, set_font }
import ./trails { trail_colors }

// The other trails' tags are hollow, since they may be beside a print of the chosen one.
pub fn paint_labels(pen: Pen, camera: Camera, field: Field, chosen: Int) {
  if not field.is_solved() { paint_ruler(pen, camera) }
  tags = tags_on(field, chosen, camera)
  for tag in tags {
    if tag.tie(camera) is some(end) {
      paint_tie(pen, tag.patch.middle, end, trail_colors[tag.index])
    }
  }

  for Tag { index, text, patch, .. } in tags {
    paint_tag(pen, patch, text, trail_colors[index], is_hollow: index != chosen)
  }
}

fn paint_tie(pen: Pen, from: Vector, to: Vector, color: Str) {
  pen.begin_path()
  pen.move_to(from.x, from.y)
  pen.line_to(to.x, to.y)
  pen.line_width = 1.2
  pen.stroke_style = color
  pen.stroke()
}

// "Angle unknown" has this many pixels at the right, and the ruler's own words need this many.
const caption_width = 120.0
const words_width = 42.0

// While closer, the ruler may lie over a dark key, so it has a pale edge.
const halo = "#eef3fd"

// A bar as long as the step from one key to the next, since nothing else gives the scale. If it's
// too long to share its line with "Angle unknown", its words go inside it, and then it moves up.
fn paint_ruler(pen: Pen, camera: Camera) {
  (left, right) = (12.0, 12.0 + camera.key_size)
  room = camera.size.x - caption_width - right
  y = camera.size.y - 6.0 - (if room < 0.0 { caption_height } else { 0.0 })
  pen.begin_path()
  pen.move_to(left, y - 5.0)
  pen.line_to(left, y)
  pen.line_to(right, y)
  pen.line_to(right, y - 5.0)
  for (width, color) in [(4.0, halo), (2.0, "#4c66a8")] {
    pen.line_width = width
    pen.stroke_style = color
    pen.stroke()
  }

  words = if room < words_width {
    Vector { x: left + 6.0, y: y - 8.0 }
  } else {
    Vector { x: right + 6.0, y: y - 1.0 }
  }

  set_font(pen, 12.0)
  pen.text_align = :left
  pen.line_width = 2
  pen.stroke_style = halo
  pen.stroke_text("1 key", words.x, words.y)
  pen.fill_style = "#3c5391"
  pen.fill_text("1 key", words.x, words.y)
}
