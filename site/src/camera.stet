// Where things on the keyboard appear on the canvas.
import ./field { Field }
import ./keyboard { alphabet, key_of }
import ./vector { Vector }

// The room that's left round the outermost prints, in keys.
const margin = 1.0
const largest_key = 112.0

// In keys. Writing stays this far from the middle of a print, which clears a deep one's rim.
const print_room = 0.35

// The ruler and "Angle unknown" have this many pixels at the bottom of the canvas to themselves.
pub const caption_height = 15.0

// The style sheet keeps the first morning's story to this share of the canvas, at the top.
const story_share = 0.25

// The view's buttons are in a column at the right, above the caption. With the gaps round them,
// they take up this much of the bottom right corner.
pub fn corner_for(buttons: Int) -> Vector { Vector { x: 38.0, y: 19.0 + 32.0 * F64(buttons) } }

// The point `focus` of the keyboard is in the middle of a canvas of this size. The keyboard is
// turned by `angle`, and its keys are `key_size` pixels apart. Buttons lie over the `corner`.
pub data Camera {
  size: Vector,
  focus: Vector,
  angle: F64,
  key_size: F64,
  corner: Vector = Vector {},
}

pub fn Camera.to_screen(self, point: Vector) -> Vector {
  @size / 2.0 + (point - @focus).turned(@angle) * @key_size
}

pub fn Camera.shows(self, point: Vector) -> Bool {
  place = @to_screen(point)
  0.0 <= place.x <= @size.x and 0.0 <= place.y <= @size.y
}

// The nearest place to this one at which something of this size is wholly on the canvas. If that's
// under the buttons, it goes to their left.
pub fn Camera.keep_in_view(self, place: Vector, size: Vector) -> Vector {
  low = size / 2.0 + Vector { x: 2.0, y: 2.0 }
  high = @size - low
  y = max(low.y, min(place.y, high.y))
  right = if y > high.y - @corner.y { high.x - @corner.x } else { high.x }
  Vector { x: max(low.x, min(place.x, right)), y }
}

// Frames what the player can see. Framing the whole keyboard would give away where it lies.
pub fn Camera.on_field(
  field: Field,
  angle: F64,
  size: Vector,
  has_story: Bool = false,
  corner: Vector = Vector {},
) -> Camera {
  var points = List<Vector>()
  for track in field.tracks {
    for print in track.trail.prints() { points.push(Vector.at(print.spot)) }
  }

  for letter in field.swept { points.push(Vector.at(key_of(letter))) }

  // A canvas that's hidden is one pixel high, and its keys still need a size above zero.
  most = story_share * size.y
  strip = if has_story { most } else { min(caption_height, most) }
  var camera = Camera { ..framing(points, angle, size, strip), corner }
  for point in points {
    camera.key_size = min(camera.key_size, camera.key_size_clear_of_corner(point))
  }

  camera
}

// The largest keys with which a print at this point is to the left of the buttons, or above them.
fn Camera.key_size_clear_of_corner(self, point: Vector) -> F64 {
  reach = (point - @focus).turned(@angle) + Vector { x: print_room, y: print_room }
  room = @size / 2.0 - @corner
  if room.x <= 0.0 or reach.x <= 0.0 or (reach.y <= 0.0 and room.y > 0.0) { return largest_key }
  if room.y > 0.0 { max(room.x / reach.x, room.y / reach.y) } else { room.x / reach.x }
}

pub fn Camera.on_keyboard(size: Vector) -> Camera {
  framing(alphabet.map(letter => Vector.at(key_of(letter))), 0.0, size, 0.0)
}

// The camera this fraction of the way to `goal`, or all the way if that wouldn't be noticed.
pub fn Camera.toward(self, goal: Camera, fraction: F64) -> Camera {
  ends = [Vector {}, Vector { x: 9.0 }]
  drift = ends.map(point => (@to_screen(point) - goal.to_screen(point)).length())
  if drift.all(pixels => pixels < 0.3) { return goal }

  Camera {
    ..goal,
    focus: @focus + (goal.focus - @focus) * fraction,
    angle: @angle + (goal.angle - @angle) * fraction,
    key_size: @key_size + (goal.key_size - @key_size) * fraction,
  }
}

// No print comes within `strip` pixels of the top or the bottom, which leaves room for writing.
fn framing(points: [Vector], angle: F64, size: Vector, strip: F64) -> Camera {
  var low = points[0].turned(angle), high = points[0].turned(angle)
  for point in points {
    turned = point.turned(angle)
    low = Vector { x: min(low.x, turned.x), y: min(low.y, turned.y) }
    high = Vector { x: max(high.x, turned.x), y: max(high.y, turned.y) }
  }

  across = size.x / (high.x - low.x + 2.0 * margin)
  down = size.y / (high.y - low.y + 2.0 * margin)
  between_strips = (size.y - 2.0 * strip) / (high.y - low.y + 2.0 * print_room)
  key_size = min(min(across, down), min(between_strips, largest_key))
  Camera { size, focus: ((low + high) / 2.0).turned(-angle), angle, key_size }
}

// The unsolved track that has a print at this place on the canvas. If several do, it's the one that
// comes next after `chosen`, so that clicking again goes through them.
pub fn Camera.track_at(self, field: Field, place: Vector, chosen: Int) -> Int? {
  for step in 1..=field.tracks.size {
    index = (chosen + step) % field.tracks.size
    track = field.tracks[index]
    is_hit = track.trail.prints()
      .any(print => (@to_screen(Vector.at(print.spot)) - place).length() < @key_size / 2.0)
    if is_hit and track.answer is none { return index }
  }

  none
}
