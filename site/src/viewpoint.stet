// How the player has moved the view. The rules here read the puzzle, and have no way to change it.
import ./camera { Camera, corner_for }
import ./mornings { Puzzle }
import ./vector { Vector }

// Whole degrees clockwise from how the field was first seen. It doesn't count from upright, which
// would give the keyboard's angle away.
pub type Turn = Int where 0 <= it < 360

pub data Viewpoint { turn: Turn = 0 }

// Something that the player does to the view.
pub type Shift = turn(degrees: Int) | upright

// A press of a button or a key turns the view by this many degrees.
pub const turn_step = 5

pub fn can_turn(puzzle: Puzzle) -> Bool { puzzle.degrees != 0 and not puzzle.field.is_solved() }

pub fn Viewpoint.after(self, shift: Shift, puzzle: Puzzle) -> Viewpoint {
  // A finished field can't be moved, and a keyboard that's straight can't be turned.
  claim if puzzle.field.is_solved() { identical(result, self) }
  claim if puzzle.degrees == 0 { result.turn == @turn }

  // Otherwise it goes round without end, and by just what was asked.
  claim if puzzle.degrees != 0 and not puzzle.field.is_solved() and shift is :turn(degrees) {
    (result.turn - @turn - degrees) % 360 == 0
  }

  // Upright lays the keyboard like the keypad, but does nothing until a key is uncovered.
  claim if shift == :upright and puzzle.degrees != 0 {
    if puzzle.field.swept.size == 0 { identical(result, self) } else { result.degrees_shown(puzzle) == 0 }
  }

  match shift {
    :turn(degrees) if can_turn(puzzle) => Viewpoint { turn: (@turn + degrees.floor_mod(360)) % 360 }
    :upright if can_turn(puzzle) and puzzle.field.swept.size > 0 => Viewpoint { turn: (360 - puzzle.degrees.floor_mod(360)) % 360 }
    else => self
  }
}

// How far clockwise the keyboard lies on the screen. It's within half a turn, so that a finished
// field comes upright by the shorter way.
fn Viewpoint.keyboard_degrees(self, puzzle: Puzzle) -> Int {
  (puzzle.degrees + @turn + 180).floor_mod(360) - 180
}

// A finished field is turned upright.
pub fn Viewpoint.degrees_shown(self, puzzle: Puzzle) -> Int {
  if puzzle.field.is_solved() { 0 } else { @keyboard_degrees(puzzle) }
}

pub fn Viewpoint.camera(self, puzzle: Puzzle, size: Vector, has_story: Bool = false) -> Camera {
  angle = F64(@keyboard_degrees(puzzle)).to_radians()
  corner = corner_for(if puzzle.degrees == 0 { 2 } else { 5 })
  Camera.on_field(puzzle.field, angle, size, has_story: has_story, corner: corner)
}
