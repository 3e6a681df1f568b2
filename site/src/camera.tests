import ./mornings { Morning }
import ./trail { Trail }

test "a turned keyboard is turned clockwise, and not mirrored" {
  camera = Camera {
    size: Vector { x: 200.0, y: 100.0 },
    focus: Vector {},
    angle: 90.0.to_radians(),
    key_size: 10.0,
  }

  expect (camera.to_screen(Vector { x: 3.0, y: 1.0 }) - Vector { x: 90.0, y: 80.0 }).length()
    < 0.001
}

test "every print is well inside the canvas, on a phone and on a desktop" {
  puzzle = each(Morning.all).puzzle(each(0..3))
  size = each(Vector { x: 360.0, y: 300.0 }, Vector { x: 900.0, y: 800.0 })
  camera = Camera.on_field(puzzle.field, F64(puzzle.degrees).to_radians(), size)
  room = 0.9 * camera.key_size
  for track in puzzle.field.tracks {
    for print in track.trail.prints() {
      place = camera.to_screen(Vector.at(print.spot))
      expect room < place.x < size.x - room and room < place.y < size.y - room
    }
  }
}

test "the camera makes room for keys that are swept beyond the prints" {
  var field =
    Field.of([Trail { word: "snowball", landed: 4 }], ["snowball", "snowdrop"]) else panic("unfair")
  _ = field.guess(0, "snowdrop")
  camera = Camera.on_field(field, 0.0, Vector { x: 500.0, y: 500.0 })
  expect camera.to_screen(Vector.at(key_of('p'))).x.is_near(450.0, 0.001)
}

test "the keys have a size even on a canvas that's too low for its writing" {
  size = Vector { x: 1.0, y: each(1.0, 30.0) }
  expect Camera.on_field(
    Morning.first.puzzle(0).field,
    0.0,
    size,
    has_story: each(false, true),
  ).key_size > 0.0
}
