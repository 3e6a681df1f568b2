import ./mornings { Morning }

const size = Vector { x: 800.0, y: 600.0 }

fn cleared_letters(stage: Stage) -> Text {
  alphabet.filter(letter => stage.clearing(letter) > 0.0).map(letter => "{Char(letter)}").join("")
}

fn run(edit stage: Stage, puzzle: Puzzle, seconds: Int) {
  for _ in 0..seconds * 20 { stage.advance(puzzle, size, 0.05) }
}

test "only swept keys are cleared, however long the player waits" {
  var puzzle = Morning.first.puzzle(0)
  var stage = Stage.at_rest(puzzle, size)
  _ = puzzle.field.guess(0, "snow")
  expect cleared_letters(stage) == ""
  run(edit stage, puzzle, 60)
  expect cleared_letters(stage) == "nosw"
}

test "a solved field is blown clear, and its keyboard is turned upright" {
  var puzzle = Morning.tenth.puzzle(0)
  var stage = Stage.at_rest(puzzle, size)
  expect stage.camera.angle.abs() > 2.0
  for at, track in copy puzzle.field.tracks { _ = puzzle.field.guess(at, track.trail.word) }
  run(edit stage, puzzle, 10)
  expect cleared_letters(stage).size == 26 and stage.camera.angle == 0.0

  // The picture then stops changing, so it needn't be painted again.
  before = copy stage
  run(edit stage, puzzle, 1)
  expect stage == before
}

test "each key is cleared as the robin lands on it, and then the robin leaves" {
  var puzzle = Morning.first.puzzle(0)
  var stage = Stage.at_rest(puzzle, size)
  _ = puzzle.field.guess(0, "snow")
  run(edit stage, puzzle, 1)
  expect cleared_letters(stage) == "ns" and stage.robin() is not none
  expect stage.visited_track() == 0
  run(edit stage, puzzle, 2)
  expect stage.robin() is none
}

test "a word that's solved while the robin is still hopping leaves no key behind" {
  var puzzle = Morning.first.puzzle(0)
  var stage = Stage.at_rest(puzzle, size)
  _ = puzzle.field.guess(0, "snow")
  run(edit stage, puzzle, 1)
  _ = puzzle.field.guess(2, "chill")
  run(edit stage, puzzle, 3)
  expect cleared_letters(stage) == "chilnosw"
}

// On a phone the canvas changes size at just this moment, as the stars replace the keypad.
test "a change of size doesn't cut the robin's visit short" {
  var puzzle = Morning.first.puzzle(0)
  var stage = Stage.at_rest(puzzle, Vector { x: 390.0, y: 300.0 })
  _ = puzzle.field.guess(0, "snow")
  run(edit stage, puzzle, 1)
  expect stage.camera.size == size and cleared_letters(stage) == "ns"
}

test "the camera keeps up with a turn, and a finished field comes upright by the shorter way" {
  var puzzle = Morning.sixth.puzzle(0)
  var stage = Stage.at_rest(puzzle, size)
  viewpoint = Viewpoint { turn: 300 }
  stage.advance(puzzle, size, 0.01, viewpoint: viewpoint)
  expect stage.camera.angle.to_degrees().is_near(-28.0, 0.001)
  for at, track in copy puzzle.field.tracks { _ = puzzle.field.guess(at, track.trail.word) }
  for _ in 0..200 {
    stage.advance(puzzle, size, 0.05, viewpoint: viewpoint)
    expect -28.001 < stage.camera.angle.to_degrees() <= 0.0
  }

  expect stage.camera == Camera.on_keyboard(size)
}
