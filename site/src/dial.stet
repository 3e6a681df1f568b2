// Follows a pointer round the middle of the field, as if it were turning a dial.
import ./vector { Vector }

// In pixels. Any nearer the middle, and a tremble would spin the field.
const dead_zone = 6.0

// `bearing` is where the pointer would be if it had gone by just the whole degrees counted so far.
pub type Dial { bearing: F64? = none }

pub fn Dial.new() -> Dial { Dial {} }

// The whole degrees clockwise that it took to get to this offset from the middle.
pub fn Dial.follow(edit self, offset: Vector) -> Int {
  if offset.length() < dead_zone { return 0 }
  now = offset.angle().to_degrees()
  before = @bearing else now
  degrees = (now - before).round()
  @bearing = before + degrees
  degrees.to_int() else panic("a pointer is always somewhere")
}
