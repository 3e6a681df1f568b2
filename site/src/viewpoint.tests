import ./keyboard { key_of }
import ./mornings { Morning }

const size = Vector { x: 800.0, y: 600.0 }

test "going closer over the print on N keeps it under the pointer" {
  puzzle = Morning.first.puzzle(0)
  print = Vector.at(key_of('n'))
  place = Viewpoint {}.camera(puzzle, size, has_story: true).to_screen(print)
  var viewpoint = Viewpoint {}
  for scale in [1.1, 1.21, 1.331] {
    viewpoint =
      viewpoint.after(:follow(Motion { x: place.x, y: place.y, scale: 1.1 }), puzzle, size)
    expect viewpoint.zoom.scale.is_near(scale, 1e-9)
    expect (viewpoint.camera(puzzle, size, has_story: true).to_screen(print) - place).length()
      < 0.01
  }
}

test "from a size between two steps, Closer and Further go to those steps" {
  puzzle = Morning.first.puzzle(0)
  between = Viewpoint {}.after(:follow(Motion { x: 0.0, y: 0.0, scale: 1.7 }), puzzle, size)
  expect [Change.closer, :further].map(change => between.after(change, puzzle, size).zoom.scale)
    == [2.0, 1.5]
}
