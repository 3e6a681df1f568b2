// The parts of the picture that take time to catch up with the game.
import ./camera { Camera }
import ./field { Field }
import ./keyboard { Letter, alphabet, key_of }
import ./mornings { Puzzle }
import ./vector { Vector }

const seconds_to_clear_a_key = 0.45

// Once a field is solved, the wind clears the rest of it from left to right, at this many keys a
// second.
const wind_speed = 8.0

pub type Stage {
  pub readonly camera: Camera,
  // How much of the snow has gone from each key, from 0 to 1, in the order of the alphabet.
  cleared: List<F64>,
  seconds_solved: F64 = 0.0,
}

// The picture once everything has come to rest.
pub fn Stage.at_rest(puzzle: Puzzle, size: Vector) -> Stage {
  field = puzzle.field
  cleared =
    alphabet.map(letter => if field.is_solved() or field.swept.has(letter) { 1.0 } else { 0.0 })
  Stage { camera: resting_camera(puzzle, size), cleared }
}

fn resting_camera(puzzle: Puzzle, size: Vector) -> Camera {
  if puzzle.field.is_solved() { return Camera.on_keyboard(size) }
  Camera.on_field(puzzle.field, F64(puzzle.degrees).to_radians(), size)
}

pub fn Stage.clearing(self, letter: Letter) -> F64 { @cleared[letter - 'a'] }

pub fn Stage.advance(edit self, puzzle: Puzzle, seconds: F64) {
  if puzzle.field.is_solved() { @seconds_solved += seconds }
  @camera = @camera.toward(resting_camera(puzzle, @camera.size), 1.0 - (-2.5 * seconds).exp())
  for at, letter in alphabet {
    if @is_due(puzzle.field, letter) {
      @cleared[at] = min(@cleared[at] + seconds / seconds_to_clear_a_key, 1.0)
    }
  }
}

fn Stage.is_due(self, field: Field, letter: Letter) -> Bool {
  field.swept.has(letter) or Vector.at(key_of(letter)).x < @seconds_solved * wind_speed
}
