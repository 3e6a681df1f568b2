// The trails: their prints, the hops that join them, and the tags that number them.
import browser
import ../camera { Camera }
import ../field { Field }
import ../keyboard { Spot, alphabet, key_of }
import ../trail { Print, Trail, prints_of }
import ../vector { Vector }
import ./pen { Pen, at, set_font, tag, tag_height }
import ./prints { paint_print, paint_wing_marks }

// Each trail of a field has its own color, in the order of the tracks.
pub const trail_colors: List<Literal> = ["#c92f4e", "#15805f", "#b5620a", "#7048c8", "#1a6cc2"]

// The chosen trail is drawn boldly, over the others. A solved trail's prints have been swept away,
// and only its hops are shown, along the word that was accepted.
pub fn paint_trails(pen: Pen, camera: Camera, field: Field, chosen: Int) {
  track = field.tracks[chosen]
  swept = alphabet.filter(letter => field.swept.has(letter)).map(key_of)
  taken = swept + track.trail.prints().map(print => print.spot)
  pen.global_alpha = 0.45
  for index, other in field.tracks {
    if index != chosen and other.answer is none {
      paint_marks(pen, camera, other.trail, taken, swept)
    }
  }

  pen.global_alpha = 1
  if track.answer is none { paint_marks(pen, camera, track.trail, [], swept) }
  prints = prints_of(track.answer else track.trail.visible())
  paint_hops(pen, camera, prints, trail_colors[chosen])
  paint_numbers(pen, camera, prints, trail_colors[chosen])
  paint_missing_counts(pen, camera, field, chosen)
}

// Prints at the `taken` spots are left out, or another trail's deep print could pass for one of
// the chosen trail's. One on a swept key is a little patch of packed snow, beside the letter.
fn paint_marks(pen: Pen, camera: Camera, trail: Trail, taken: [Spot], swept: [Spot]) {
  prints = trail.prints()
  for index, print in prints {
    if taken.has(print.spot) { continue }

    // Where a trail comes back to a key, the deeper print is the one that shows.
    is_deep = prints.any(other => other.spot == print.spot and other.is_deep())
    at(pen, camera, Vector.at(print.spot), camera.angle + heading(prints, index), () => {
      if print.to == trail.landed and trail.missing() > 0 { paint_wing_marks(pen) }
      if swept.has(print.spot) { pen.scale(0.66, 0.66) }
      paint_print(pen, is_deep)
    })
  }
}

// A print faces the next one. The last faces the way it came, so it tells nothing of what's
// missing.
fn heading(prints: [Print], index: Int) -> F64 {
  from = min(index, prints.size - 2)
  (Vector.at(prints[from + 1].spot) - Vector.at(prints[from].spot)).angle()
}

fn paint_hops(pen: Pen, camera: Camera, prints: [Print], color: Str) {
  for index in 1..prints.size {
    from = Vector.at(prints[index - 1].spot)
    hop = Vector.at(prints[index].spot) - from
    at(
      pen,
      camera,
      from,
      camera.angle + hop.angle(),
      () => paint_hop(pen, hop.length() * 100.0, color),
    )
  }
}

// A hop bows to its left, so that one there and one back don't hide each other.
fn paint_hop(pen: Pen, length: F64, color: Str) {
  bow = Vector { x: length / 2.0, y: -min(14.0 + length * 0.16, 110.0) }
  start = Vector.toward(bow.angle()) * 33.0
  tip = Vector { x: length - start.x, y: start.y }
  pen.begin_path()
  pen.move_to(start.x, start.y)
  pen.quadratic_curve_to(bow.x, bow.y, tip.x, tip.y)
  for barb in [-0.5, 0.5] {
    end = tip + Vector.toward((bow - tip).angle() + barb) * 13.0
    pen.move_to(end.x, end.y)
    pen.line_to(tip.x, tip.y)
  }

  pen.line_width = 7
  pen.stroke_style = "rgb(255 255 255 / 0.8)"
  pen.stroke()
  pen.line_width = 3.4
  pen.stroke_style = color
  pen.stroke()
}

fn paint_numbers(pen: Pen, camera: Camera, prints: [Print], color: Str) {
  for index, print in prints {
    if prints[..index].any(earlier => earlier.spot == print.spot) { continue }
    tag(pen, camera, below(camera, print.spot, 0), numbers_at(prints, print.spot), color)
  }
}

// Which of the word's letters landed on a spot, as in "2+3, 6".
fn numbers_at(prints: [Print], spot: Spot) -> Text {
  here = prints.filter(print => print.spot == spot)
  here
    .map(print => if print.is_deep() { "{print.from + 1}+{print.to}" } else { "{print.to}" })
    .join(", ")
}

// Until it's solved, every interrupted trail says how many letters it lacks, chosen or not.
fn paint_missing_counts(pen: Pen, camera: Camera, field: Field, chosen: Int) {
  var tagged = field.tracks[chosen].trail.prints().map(print => print.spot)
  for index, track in field.tracks {
    if track.trail.missing() == 0 or track.answer is not none { continue }
    spot = (track.trail.prints().last() else continue).spot
    text = "+{track.trail.missing().with_noun("letter", "letters")}"
    pen.global_alpha = if index == chosen { 1.0 } else { 0.6 }
    tag(
      pen,
      camera,
      below(camera, spot, min(tagged.count(other => other == spot), 3)),
      text,
      trail_colors[index],
    )
    tagged.push(spot)
  }

  pen.global_alpha = 1
}

// The place for a print's tag, under this many others.
fn below(camera: Camera, spot: Spot, others: Int) -> Vector {
  drop = camera.key_size * 0.3 + tag_height(camera) * (0.55 + 1.15 * F64(others))
  camera.to_screen(Vector.at(spot)) + Vector { y: drop }
}

// A bar as long as the step from one key to the next, since nothing else gives the scale.
pub fn paint_ruler(pen: Pen, camera: Camera) {
  (left, y) = (20.0, camera.size.y - 16.0)
  pen.begin_path()
  pen.move_to(left, y - 5.0)
  pen.line_to(left, y)
  pen.line_to(left + camera.key_size, y)
  pen.line_to(left + camera.key_size, y - 5.0)
  pen.line_width = 2
  pen.stroke_style = "#4c66a8"
  pen.stroke()
  set_font(pen, 12.0)
  pen.fill_style = "#3c5391"
  pen.fill_text("1 key", left + camera.key_size / 2.0, y - 13.0)
}
