// The parts of the picture that take time to catch up with the game.
import ./camera { Camera }
import ./field { Field }
import ./keyboard { Letter, Letters, alphabet, key_of }
import ./mornings { Puzzle }
import ./robin { Pose, Visit, perched }
import ./vector { Vector }
import ./viewpoint { Viewpoint }

const seconds_to_clear_a_key = 0.45

// Once a field is solved, the wind clears the rest of it from left to right, at this many keys a
// second.
const wind_speed = 8.0

pub type Stage {
  pub readonly camera: Camera,
  // The viewpoint that the camera has already been moved to.
  viewpoint: Viewpoint,
  // How much of the snow has gone from each key, from 0 to 1, in the order of the alphabet.
  cleared: List<F64>,
  // The answers that the robin has already come back for.
  answers: List<Letters?>,
  visit: Visit? = none,
  seconds_of_wind: F64 = 0.0,
}

// The picture once everything has come to rest.
pub fn Stage.at_rest(
  puzzle: Puzzle,
  size: Vector,
  viewpoint: Viewpoint = Viewpoint {},
  has_story: Bool = false,
) -> Stage {
  field = puzzle.field
  cleared =
    alphabet.map(letter => if field.is_solved() or field.swept.has(letter) { 1.0 } else { 0.0 })
  Stage {
    camera: resting_camera(puzzle, size, viewpoint, has_story),
    viewpoint,
    cleared,
    answers: field.tracks.map(track => track.answer),
  }
}

fn resting_camera(puzzle: Puzzle, size: Vector, viewpoint: Viewpoint, has_story: Bool) -> Camera {
  if puzzle.field.is_solved() { return Camera.on_keyboard(size) }
  viewpoint.camera(puzzle, size, has_story: has_story)
}

pub fn Stage.clearing(self, letter: Letter) -> F64 { @cleared[letter - 'a'] }

// The index of the track that the robin is hopping along.
pub fn Stage.visited_track(self) -> Int? {
  visit = try @visit
  @answers.find(visit.word)
}

pub fn Stage.robin(self) -> Pose? {
  is_solved = @answers.all(answer => answer is not none)
  if @visit is some(visit) { return visit.pose(is_solved) }
  if is_solved { perched } else { none }
}

pub fn Stage.advance(
  edit self,
  puzzle: Puzzle,
  size: Vector,
  seconds: F64,
  viewpoint: Viewpoint = Viewpoint {},
  has_story: Bool = false,
) {
  // The camera doesn't lag behind the player's hand.
  if viewpoint != @viewpoint {
    @viewpoint = viewpoint
    @camera = viewpoint.camera(puzzle, size, has_story: has_story)
  }

  @camera.size = size
  @move_robin(puzzle.field, seconds)

  // The wind and the last turn of the camera wait for the robin to finish.
  if puzzle.field.is_solved() and @visit is none and @cleared.has(0.0) {
    @seconds_of_wind += seconds
  }

  if not puzzle.field.is_solved() or @visit is none {
    goal = resting_camera(puzzle, size, viewpoint, has_story)
    @camera = @camera.toward(goal, 1.0 - (-2.5 * seconds).exp())
  }

  for at, letter in alphabet {
    if @cleared[at] > 0.0 or @is_due(puzzle.field, letter) {
      @cleared[at] = min(@cleared[at] + seconds / seconds_to_clear_a_key, 1.0)
    }
  }
}

fn Stage.move_robin(edit self, field: Field, seconds: F64) {
  if edit @visit is some(visit) { visit.seconds += seconds }
  if @visit?.is_over() == true { @visit = none }
  for at, track in field.tracks {
    if @answers[at] is none and track.answer is some(word) {
      @answers[at] = word
      @visit = Visit { word }
    }
  }
}

fn Stage.is_due(self, field: Field, letter: Letter) -> Bool {
  if @visit?.is_bound_for(letter) == true { return false }
  field.swept.has(letter) or Vector.at(key_of(letter)).x < @seconds_of_wind * wind_speed
}
