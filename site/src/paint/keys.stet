// The keys that have been uncovered, each in a hole in the snow.
import browser
import math { tau }
import ../field { Field }
import ../keyboard { Letter, alphabet, capital, key_of }
import ../marks { letter_corner }
import ../stage { Stage }
import ../vector { Vector }
import ./pen { Pen, at, disc, glow, set_font, units_per_key }

// Each layer is drawn for every key before the next is, so that neighboring holes run together.
pub fn paint_keys(pen: Pen, stage: Stage, field: Field) {
  on_each_key(pen, stage, _ => glow(pen, 0.0, 0.0, 112.0, "120 145 210", 0.6))
  on_each_key(pen, stage, letter => paint_blob(pen, letter, 71.0, "#fdfeff"))
  on_each_key(pen, stage, letter => paint_blob(pen, letter, 62.5, "#9db1df"))
  on_each_key(pen, stage, letter => paint_blob(pen, letter, 58.5, "#2a3153"))
  on_each_key(pen, stage, letter => paint_cap(pen, field.swept.has(letter)))
}

// The letters that have a print on them move to the corners of their keys.
pub fn paint_letters(pen: Pen, stage: Stage, trodden: [u8]) {
  on_each_key(pen, stage, letter => {
    (place, size) = if trodden.has(letter) { (letter_corner, 31.0) } else { (Vector {}, 44.0) }
    set_font(pen, size)
    pen.fill_style = "#2b2440"
    pen.fill_text(capital(letter), place.x * units_per_key, place.y * units_per_key)
  })
}

// The powder that flies up from a key while it's being cleared.
pub fn paint_puffs(pen: Pen, stage: Stage) {
  for letter in alphabet {
    done = stage.clearing(letter)
    if done == 0.0 or done == 1.0 { continue }
    at(pen, stage.camera, Vector.at(key_of(letter)), F64(letter), () => {
      for grain in 0..18 {
        place = Vector.toward(F64(grain) * 2.4) * (done.sqrt() * (55.0 + 3.5 * F64(grain)))
        disc(pen, place.x, place.y, (1.0 - done) * F64(7 + grain % 4 * 4), "rgb(255 255 255 / 0.9)")
      }
    })
  }
}

fn on_each_key(pen: Pen, stage: Stage, paint: fn(Letter)) {
  for letter in alphabet {
    if stage.clearing(letter) == 0.0 { continue }
    growth = 1.0 - (1.0 - stage.clearing(letter)).powi(3)
    at(pen, stage.camera, Vector.at(key_of(letter)), stage.camera.angle, () => {
      pen.scale(growth, growth)
      paint(letter)
    })
  }
}

// A rounded square with a ragged edge, which is different for each letter.
fn paint_blob(pen: Pen, letter: Letter, radius: F64, color: Str) {
  pen.begin_path()
  for step in 0..48 {
    angle = F64(step) * tau / 48.0
    squareness = (angle.cos().powi(4) + angle.sin().powi(4)).pow(-0.25)
    wobble = 2.2 * (5.0 * angle + F64(letter)).sin() + 1.3 * (9.0 * angle + 2.0 * F64(letter)).sin()
    edge = Vector.toward(angle) * (radius * squareness + wobble)
    pen.line_to(edge.x, edge.y)
  }

  pen.fill_style = color
  pen.fill()
}

// The keys that the player swept are warmer than those that the wind cleared.
fn paint_cap(pen: Pen, is_swept: Bool) {
  pen.begin_path()
  pen.round_rect(-45.0, -45.0, 90.0, 90.0, 14.0)
  pen.fill_style = if is_swept { "#cdb58a" } else { "#65729f" }
  pen.fill()
  pen.begin_path()
  pen.round_rect(-41.0, -44.0, 82.0, 80.0, 12.0)
  pen.fill_style = if is_swept { "#f8ecd2" } else { "#93a0c8" }
  pen.fill()
}
