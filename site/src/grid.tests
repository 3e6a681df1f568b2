import ./mornings { Morning }
import ./viewpoint { Turn, Viewpoint }

const sizes = [
  Vector { x: 240.0, y: 263.0 },
  Vector { x: 858.0, y: 800.0 },
  Vector { x: 1116.0, y: 180.0 },
]

// The closer a view is, the further it can be slid from the crossing.
fn slid_view(turn: Turn, steps_closer: Int, right: i8, down: i8, morning: Morning) -> Viewpoint {
  puzzle = morning.puzzle(0)
  var viewpoint = Viewpoint {}.after(:turn(turn), puzzle, sizes[1])
  for _ in 0..steps_closer { viewpoint = viewpoint.after(:closer, puzzle, sizes[1]) }
  viewpoint.after(:slide(F64(right) / 10.0, F64(down) / 10.0), puzzle, sizes[1])
}

fn distance_from(line: (Vector, Vector), place: Vector) -> F64 {
  (from, to) = line
  seen = (place - from).turned(-(to - from).angle())
  (seen - Vector { x: seen.x.clamp(0.0, (to - from).length()) }).length()
}

fn count_through(lines: [(Vector, Vector)], place: Vector) -> Int {
  lines.count(line => distance_from(line, place) < 1e-6)
}

test "in any view, the lines are whole keys from the first print, and none in sight is missing" (
  morning: Morning,
  turn: Turn,
  right: i8,
  down: i8,
) {
  var puzzle = morning.puzzle(0)
  puzzle.field.take_hint(1)
  size = each(sizes)
  camera = slid_view(turn, each(0, 4), right, down, morning).camera(puzzle, size)
  lines = (Grid.on_field(puzzle.field, 2, camera) else panic("no grid")).lines(size)
  start = Vector.at(key_of(puzzle.field.tracks[2].trail.word[0]))

  // Points along the canvas's edges, each moved to the nearest line of either kind.
  for step in 0..=10 {
    part = F64(step) / 10.0
    for (x, y) in [(part, 0.0), (part, 1.0), (0.0, part), (1.0, part)] {
      from_middle = Vector { x: (x - 0.5) * size.x, y: (y - 0.5) * size.y }
      hop = camera.focus + from_middle.turned(-camera.angle) / camera.key_size - start
      (keys, rows) = (hop.x.round(), hop.y.round())
      for (place, count) in [
        (Vector { x: keys, y: rows }, 2),
        (Vector { x: keys, y: hop.y.floor() + 0.3 }, 1),
        (Vector { x: hop.x.floor() + 0.3, y: rows }, 1),
        (Vector { x: keys + 0.5, y: rows + 0.5 }, 0),
      ] {
        if camera.shows(start + place) {
          expect count_through(lines, camera.to_screen(start + place)) == count
        }
      }
    }
  }
}

test "until a key is uncovered, the lines are level and upright at any turn" (
  morning: Morning,
  turn: Turn,
) {
  puzzle = morning.puzzle(0)
  camera = slid_view(turn, 0, 0, 0, morning).camera(puzzle, sizes[1])
  lines = (Grid.on_field(puzzle.field, 0, camera) else panic("no grid")).lines(sizes[1])
  expect lines.all(((from, to)) => from.x == to.x or from.y == to.y)
  start = Vector.at(key_of(puzzle.field.tracks[0].trail.word[0]))
  expect count_through(lines, camera.to_screen(start)) == 2
}

test "a hidden canvas has few lines to draw" {
  (field, size) = (Morning.first.puzzle(0).field, Vector { x: 1.0, y: 1.0 })
  grid = Grid.on_field(field, 0, Camera.on_field(field, 0.0, size)) else panic("no grid")
  expect grid.lines(size).size < 100
}
