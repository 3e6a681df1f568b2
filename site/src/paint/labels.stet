// The writing on the field: the order of the prints, the missing letters and the scale.
import browser
import ../camera { Camera }
import ../counts { Count, counts_on }
import ../field { Field }
import ../keyboard { Spot }
import ../trail { Print }
import ../vector { Vector }
import ./pen { Pen, set_font, tag, tag_height }
import ./trails { trail_colors }

pub fn paint_labels(pen: Pen, camera: Camera, field: Field, chosen: Int) {
  paint_numbers(pen, camera, field.tracks[chosen].shown().prints(), trail_colors[chosen])
  paint_missing_counts(pen, camera, field, chosen)
  if not field.is_solved() { paint_ruler(pen, camera) }
}

fn paint_numbers(pen: Pen, camera: Camera, prints: [Print], color: Str) {
  for index, print in prints {
    if prints[..index].any(earlier => earlier.spot == print.spot) { continue }
    tag(pen, camera, below(camera, print.spot), numbers_at(prints, print.spot), color)
  }
}

// Which of the word's letters landed on a spot, as in "2+3, 6".
fn numbers_at(prints: [Print], spot: Spot) -> Text {
  here = prints.filter(print => print.spot == spot)
  here
    .map(print => if print.is_deep() { "{print.from + 1}+{print.to}" } else { "{print.to}" })
    .join(", ")
}

// Until it's solved, every interrupted trail says how many letters it lacks, chosen or not. The
// other trails' tags are hollow, since they may be on a print of the chosen one.
fn paint_missing_counts(pen: Pen, camera: Camera, field: Field, chosen: Int) {
  for Count { index, text, place } in counts_on(field, camera, tag_height(camera)) {
    tag(pen, camera, place, text, trail_colors[index], is_hollow: index != chosen)
  }
}

// The place for a print's number.
fn below(camera: Camera, spot: Spot) -> Vector {
  camera.to_screen(Vector.at(spot))
    + Vector { y: camera.key_size * 0.3 + tag_height(camera) * 0.55 }
}

// A bar as long as the step from one key to the next, since nothing else gives the scale.
fn paint_ruler(pen: Pen, camera: Camera) {
  (left, y) = (20.0, camera.size.y - 16.0)
  pen.begin_path()
  pen.move_to(left, y - 5.0)
  pen.line_to(left, y)
  pen.line_to(left + camera.key_size, y)
  pen.line_to(left + camera.key_size, y - 5.0)
  pen.line_width = 2
  pen.stroke_style = "#4c66a8"
  pen.stroke()
  set_font(pen, 12.0)
  pen.fill_style = "#3c5391"
  pen.fill_text("1 key", left + camera.key_size / 2.0, y - 13.0)
}
