import ./field { Field }
import ./keyboard { Letters, alphabet, key_of }
import ./mornings { Morning }
import ./trail { Trail }

const size = Vector { x: 800.0, y: 600.0 }

test "going closer over the print on N keeps it under the pointer" {
  puzzle = Morning.first.puzzle(0)
  print = Vector.at(key_of('n'))
  place = Viewpoint {}.camera(puzzle, size, has_story: true).to_screen(print)
  var viewpoint = Viewpoint {}
  for scale in [1.1, 1.21, 1.331] {
    viewpoint =
      viewpoint.after(:follow(Motion { x: place.x, y: place.y, scale: 1.1 }), puzzle, size)
    expect viewpoint.zoom.scale.is_near(scale, 1e-9)
    expect (viewpoint.camera(puzzle, size, has_story: true).to_screen(print) - place).length()
      < 0.01
  }
}

test "from a size between two steps, Closer and Further go to those steps" {
  puzzle = Morning.first.puzzle(0)
  between = Viewpoint {}.after(:follow(Motion { x: 0.0, y: 0.0, scale: 1.7 }), puzzle, size)
  expect [Change.closer, :further].map(change => between.after(change, puzzle, size).zoom.scale)
    == [2.0, 1.5]
}

// Things that a player can do, in amounts that a hand could give.
type Small = Int where -40 <= it <= 40

type Act =
  | turn(Small)
  | upright
  | closer
  | further
  | slide(Small, Small)
  | pinch(Small, Small, Small)

fn Act.change(self) -> Change {
  match self {
    :turn(steps) => :turn(7 * steps)
    :upright => :upright
    :closer => :closer
    :further => :further
    :slide(right, down) => :slide(F64(right), F64(down))
    :pinch(x, y, spread) => :follow(Motion {
      x: 400.0 + 10.0 * F64(x),
      y: 300.0 + 7.0 * F64(y),
      dx: F64(y),
      dy: F64(x),
      scale: (F64(spread) / 30.0).exp(),
    })
  }
}

fn puzzle_of(words: List<Letters>, degrees: Int) -> Puzzle {
  Puzzle {
    field: Field.of(words.map(word => Trail.whole(word)), words) else panic("unfair"),
    degrees,
  }
}

fn prints_on_screen(puzzle: Puzzle, camera: Camera) -> List<Vector> {
  puzzle.field.tracks
    .flat_map(track => track.trail.prints())
    .map(print => camera.to_screen(Vector.at(print.spot)))
}

test "fields that look alike go on looking alike, whatever is done and wherever their keys are" (
  acts: List<Act>,
) {
  // The second is four keys along from the first, and the third is upside down on other keys.
  puzzles = [
    puzzle_of(["qdes", "wfa"], 37),
    puzzle_of(["tjuh", "ykg"], 37),
    puzzle_of(["luji", "kyo"], -143),
  ]
  var viewpoints = puzzles.map(_ => Viewpoint {})
  for act in [Act.upright] + acts {
    for at, puzzle in puzzles {
      viewpoints[at] = viewpoints[at].after(act.change(), puzzle, size)
    }

    first = prints_on_screen(puzzles[0], viewpoints[0].camera(puzzles[0], size))
    for at, puzzle in puzzles {
      expect viewpoints[at].turn == viewpoints[0].turn
      for index, place in prints_on_screen(puzzle, viewpoints[at].camera(puzzle, size)) {
        expect (place - first[index]).length() < 1e-6
      }
    }
  }
}

test "in any view the keyboard is in one piece, and nothing shows that the whole field doesn't" (
  morning: Morning,
  acts: List<Act>,
) {
  var puzzle = morning.puzzle(0), viewpoint = Viewpoint {}
  puzzle.field.take_hint(0)
  for act in acts {
    viewpoint = viewpoint.after(act.change(), puzzle, size)
    camera = viewpoint.camera(puzzle, size)
    whole = Viewpoint { turn: viewpoint.turn }.camera(puzzle, size)
    expect (camera.key_size / whole.key_size).is_near(viewpoint.zoom.scale, 1e-9)

    // Each key is where it would be if the keyboard were laid down from Q, at the angle that's
    // told.
    angle = F64(viewpoint.degrees_shown(puzzle)).to_radians()
    (across, down) =
      (Vector { x: angle.cos(), y: angle.sin() }, Vector { x: -angle.sin(), y: angle.cos() })
    for letter in alphabet {
      key = Vector.at(key_of(letter))
      laid = camera.to_screen(Vector {}) + (across * key.x + down * key.y) * camera.key_size
      expect (camera.to_screen(key) - laid).length() < 1e-6
    }

    half = size / 2.0 / viewpoint.zoom.scale
    middle = whole.to_screen(camera.focus)
    expect half.x - 1e-6 < middle.x < size.x - half.x + 1e-6
    expect half.y - 1e-6 < middle.y < size.y - half.y + 1e-6
  }
}

test "a closer view turns about what's in its middle" {
  puzzle = Morning.twelfth.puzzle(0)
  var viewpoint = Viewpoint {}
  for change in [Change.closer, :closer, :slide(1.0, -2.0)] {
    viewpoint = viewpoint.after(change, puzzle, size)
  }

  middle = viewpoint.camera(puzzle, size).focus
  turned = viewpoint.after(:turn(35), puzzle, size)
  expect turned.zoom.scale == 2.0 and (turned.camera(puzzle, size).focus - middle).length() < 1e-9
}
