// The writing on the field: the order of the prints, the missing letters and the scale.
import browser
import ../camera { Camera }
import ../field { Field }
import ../tags { Tag, tags_on }
import ../vector { Vector }
import ./pen { Pen, paint_tag, set_font }
import ./trails { trail_colors }

// The other trails' tags are hollow, since they may be beside a print of the chosen one.
pub fn paint_labels(pen: Pen, camera: Camera, field: Field, chosen: Int) {
  tags = tags_on(field, chosen, camera)
  for tag in tags {
    if tag.tie(camera) is some(end) {
      paint_tie(pen, tag.patch.middle, end, trail_colors[tag.index])
    }
  }

  for Tag { index, text, patch, .. } in tags {
    paint_tag(pen, patch, text, trail_colors[index], is_hollow: index != chosen)
  }

  if not field.is_solved() { paint_ruler(pen, camera) }
}

fn paint_tie(pen: Pen, from: Vector, to: Vector, color: Str) {
  pen.begin_path()
  pen.move_to(from.x, from.y)
  pen.line_to(to.x, to.y)
  pen.line_width = 1.2
  pen.stroke_style = color
  pen.stroke()
}

// A bar as long as the step from one key to the next, since nothing else gives the scale.
fn paint_ruler(pen: Pen, camera: Camera) {
  (left, y) = (12.0, camera.size.y - 6.0)
  pen.begin_path()
  pen.move_to(left, y - 5.0)
  pen.line_to(left, y)
  pen.line_to(left + camera.key_size, y)
  pen.line_to(left + camera.key_size, y - 5.0)
  pen.line_width = 2
  pen.stroke_style = "#4c66a8"
  pen.stroke()
  set_font(pen, 12.0)
  pen.fill_style = "#3c5391"
  pen.text_align = :left
  pen.fill_text("1 key", left + camera.key_size + 6.0, y - 2.0)
}
