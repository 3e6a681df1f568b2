// The tags that give the order of the prints, and count the missing letters.
import browser
import ../camera { Camera }
import ../field { Field }
import ../tags { Tag, tags_on }
import ../vector { Vector }
import ./pen { Pen, paint_tag }
import ./trails { trail_colors }

// The other trails' tags are hollow, since they may be beside a print of the bold one.
pub fn paint_tags(pen: Pen, camera: Camera, field: Field, bold: Int) {
  tags = tags_on(field, bold, camera)
  for tag in tags {
    if tag.tie(camera) is some(end) {
      paint_tie(pen, tag.patch.middle, end, trail_colors[tag.index])
    }
  }

  for Tag { index, text, patch, .. } in tags {
    paint_tag(pen, patch, text, trail_colors[index], is_hollow: index != bold)
  }
}

fn paint_tie(pen: Pen, from: Vector, to: Vector, color: Str) {
  pen.begin_path()
  pen.move_to(from.x, from.y)
  pen.line_to(to.x, to.y)
  pen.line_width = 1.2
  pen.stroke_style = color
  pen.stroke()
}
