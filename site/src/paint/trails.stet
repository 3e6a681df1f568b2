// The trails: their prints, and the hops that join them.
import browser
import ../camera { Camera }
import ../field { Field }
import ../keyboard { Spot }
import ../marks { Curve, Mark, marks_beside, marks_of }
import ../trail { Print }
import ../vector { Vector }
import ./pen { Pen, at, units_per_key }
import ./prints { paint_print, paint_wing_marks }

// Each trail of a field has its own color, in the order of the tracks.
pub const trail_colors: List<Literal> = ["#c92f4e", "#15805f", "#b5620a", "#7048c8", "#1a6cc2"]

// The bold trail is drawn in full, over the others. A solved trail's prints have been swept away,
// and only its hops are shown, along the word that was accepted.
pub fn paint_trails(pen: Pen, camera: Camera, field: Field, bold: Int) {
  track = field.tracks[bold]
  swept = field.swept_spots()
  pen.global_alpha = 0.45
  for index, other in field.tracks {
    if index != bold and other.answer is none {
      paint_marks(pen, camera, marks_beside(track.trail, other.trail, field), swept)
    }
  }

  pen.global_alpha = 1
  if track.answer is none { paint_marks(pen, camera, marks_of(track.trail), swept) }
  paint_hops(pen, camera, track.shown().prints(), trail_colors[bold])
}

// A print on a swept key is a little patch of packed snow, beside the letter.
fn paint_marks(pen: Pen, camera: Camera, marks: [Mark], swept: [Spot]) {
  for mark in marks {
    at(pen, camera, Vector.at(mark.spot), camera.angle + mark.heading, () => {
      if mark.has_wings { paint_wing_marks(pen) }
      if swept.has(mark.spot) { pen.scale(0.66, 0.66) }
      paint_print(pen, mark.is_deep)
    })
  }
}

fn paint_hops(pen: Pen, camera: Camera, prints: [Print], color: Str) {
  // The line stays two pixels wide when the keys are small.
  width = max(3.4, 2.0 * units_per_key / camera.key_size)
  for index in 1..prints.size {
    from = Vector.at(prints[index - 1].spot)
    hop = Vector.at(prints[index].spot) - from
    at(
      pen,
      camera,
      from,
      camera.angle + hop.angle(),
      () => paint_hop(pen, hop.length(), width, color),
    )
  }
}

fn paint_hop(pen: Pen, length: F64, width: F64, color: Str) {
  curve = Curve.of(length)
  (start, bow) = (curve.start * units_per_key, curve.bow * units_per_key)
  pen.begin_path()
  pen.move_to(start.x, start.y)
  pen.quadratic_curve_to(bow.x, bow.y, length * units_per_key - start.x, start.y)
  tip = curve.crest * units_per_key + Vector { x: 2.0 * width }
  for side in [-1.0, 1.0] {
    pen.move_to(tip.x - 3.5 * width, tip.y + side * 2.4 * width)
    pen.line_to(tip.x, tip.y)
  }

  pen.line_width = 2.0 * width
  pen.stroke_style = "rgb(255 255 255 / 0.8)"
  pen.stroke()
  pen.line_width = width
  pen.stroke_style = color
  pen.stroke()
}
