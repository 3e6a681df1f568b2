// Squared paper to count the hops by. It's measured on the canvas, in pixels.
import ./camera { Camera }
import ./field { Field }
import ./keyboard { key_of }
import ./vector { Vector }

// Two of its lines meet at `crossing`, and they're turned by `angle` from the screen's edges.
pub data Grid { crossing: Vector, angle: F64, square_size: F64 }

pub fn Grid.on_field(field: Field, chosen: Int, camera: Camera) -> Grid? {
  require 0 <= chosen < field.tracks.size

  // A finished field has no grid, and every other has one.
  claim (result is none) == every track in field.tracks { track.answer is not none }

  // A square is a key long, and a crossing is where the chosen trail starts, solved or not.
  spec first_key = key_of(field.tracks[chosen].shown().word[0])
  claim if result is some(grid) {
    identical(grid.square_size, camera.key_size)
      and identical(grid.crossing, camera.to_screen(Vector.at(first_key)))
  }

  // Its lines run along the edges of any key that's uncovered.
  claim if result is some(grid) and field.swept.size != 0 { identical(grid.angle, camera.angle) }

  // Until there is one, they tell nothing of the keyboard's angle.
  claim if result is some(grid) and field.swept.size == 0 { grid.angle == 0.0 }

  if field.is_solved() { return none }
  Grid {
    crossing: camera.to_screen(Vector.at(field.tracks[chosen].trail.prints()[0].spot)),
    angle: if field.gives_angle_away() { camera.angle } else { 0.0 },
    square_size: camera.key_size,
  }
}

// The ends of each line. They cover the circle round a canvas of this size, and so the canvas at
// any angle, however far out of view the crossing is.
pub fn Grid.lines(self, size: Vector) -> List<(Vector, Vector)> {
  radius = size.length() / 2.0
  along = Vector.toward(@angle)
  down = Vector { x: -along.y, y: along.x }
  offset = (@crossing - size / 2.0).turned(-@angle)
  var lines = List<(Vector, Vector)>()
  for (across, heading, start) in [(along, down, offset.x), (down, along, offset.y)] {
    (first, last) = (@squares_in(-radius - start), @squares_in(radius - start))
    for count in first..=last {
      middle = size / 2.0 + across * (start + F64(count) * @square_size)
      lines.push((middle - heading * radius, middle + heading * radius))
    }
  }

  lines
}

fn Grid.squares_in(self, pixels: F64) -> Int {
  (pixels / @square_size).round().to_int() else panic("the keys have no size")
}
