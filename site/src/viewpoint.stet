// How the player has moved the view. The rules here read the puzzle, and have no way to change it.
import extra/gestures { Motion }
import extra/zoomable/zoom { Extent, Zoom }
import ./camera { Camera, corner_for }
import ./mornings { Puzzle }
import ./vector { Vector }

// Whole degrees clockwise from how the field was first seen. It doesn't count from upright, which
// would give the keyboard's angle away.
pub type Turn = Int where 0 <= it < 360

// The zoom is measured on the whole-field view, and not on the keyboard, for the same reason.
pub data Viewpoint { turn: Turn = 0, zoom: Zoom = Zoom() }

// Something that the player does to the view. A slide is in tenths of what's in view.
pub type Change =
  | turn(degrees: Int)
  | upright
  | closer
  | further
  | slide(right: F64, down: F64)
  | follow(Motion)

// A press of a button or a key turns the view by this many degrees.
pub const turn_step = 5

const closest = 3.0
const scale_steps = [1.0, 1.5, 2.0, 2.5, closest]

pub type Button = turn_left | turn_right | upright | closer | further

const zoom_buttons = [Button.closer, :further]

// The view's buttons, from the top. ViewButtons shows these, and the camera leaves room for them.
pub fn buttons_for(puzzle: Puzzle) -> [Button] {
  if puzzle.is_turned() { Button.all } else { zoom_buttons }
}

pub fn Viewpoint.is_whole(self) -> Bool { @zoom.scale == 1.0 }
pub fn Viewpoint.is_closest(self) -> Bool { @zoom.scale == closest }

// It's from one to three times the whole field's size, and shows nothing that the whole field
// doesn't.
spec fn is_in_bounds(zoom: Zoom) -> Bool {
  spec half = 0.5 / zoom.scale
  1.0 <= zoom.scale <= 3.0 and half <= zoom.x <= 1.0 - half and half <= zoom.y <= 1.0 - half
}

// `size` is the canvas's.
pub fn Viewpoint.after(self, change: Change, puzzle: Puzzle, size: Vector) -> Viewpoint {
  claim if is_in_bounds(@zoom) { is_in_bounds(result.zoom) }

  // A finished field can't be moved, and a keyboard that's straight can't be turned.
  claim if puzzle.field.is_solved() { identical(result, self) }
  claim if puzzle.degrees == 0 { result.turn == @turn }

  // Otherwise it goes round without end, and by just what was asked.
  claim if puzzle.degrees != 0 and not puzzle.field.is_solved() and change is :turn(degrees) {
    (result.turn - @turn - degrees) % 360 == 0
  }

  // Upright lays the keyboard like the keypad, but does nothing until a key is uncovered.
  claim if change is :upright and puzzle.degrees != 0 {
    if puzzle.field.swept.size == 0 {
      identical(result, self)
    } else {
      result.degrees_shown(puzzle) == 0
    }
  }

  // Nothing else turns it.
  claim change is :turn(_) | :upright or result.turn == @turn

  if puzzle.field.is_solved() { return self }
  (scale, x, y) = (@zoom.scale, @zoom.x, @zoom.y)
  match change {
    :turn(degrees) if puzzle.is_turned() =>
      @turned_to((@turn + degrees.floor_mod(360)) % 360, puzzle, size)
    :upright if puzzle.is_turned() and puzzle.is_angle_known() =>
      @turned_to((360 - puzzle.degrees.floor_mod(360)) % 360, puzzle, size)
    :turn(_) | :upright => self
    :closer => @zoomed(scale_steps.first_where(step => step > scale) else closest, x, y)
    :further => @zoomed(scale_steps.last_where(step => step < scale) else 1.0, x, y)
    :slide(right, down) => @zoomed(scale, x + right / 10.0 / scale, y + down / 10.0 / scale)
    :follow(motion) => {
      var moved = copy @zoom
      moved.follow(motion, Extent(size.x, size.x), Extent(size.y, size.y), closest)
      @zoomed(on_step(moved.scale), moved.x, moved.y)
    }
  }
}

// Going in and out again by the wheel can miss a step by a rounding error, and the view would then
// look whole without being so.
fn on_step(scale: F64) -> F64 {
  scale_steps.first_where(step => (step - scale).abs() < 1e-6) else scale
}

// The nearest zoom to this that's in bounds.
fn Viewpoint.zoomed(self, scale: F64, x: F64, y: F64) -> Viewpoint {
  claim result.turn == @turn and is_in_bounds(result.zoom)

  wanted = Zoom(scale: min(scale, closest), x: x, y: y)
  half = 0.5 / wanted.scale
  Viewpoint {
    turn: @turn,
    zoom: Zoom(
      scale: wanted.scale,
      x: wanted.x.clamp(half, 1.0 - half),
      y: wanted.y.clamp(half, 1.0 - half),
    ),
  }
}

// While closer, what's in the middle of the view stays there, as far as the edges allow.
fn Viewpoint.turned_to(self, turn: Turn, puzzle: Puzzle, size: Vector) -> Viewpoint {
  claim result.turn == turn and is_in_bounds(result.zoom)

  whole = Viewpoint { turn }
  middle = whole.camera(puzzle, size).to_screen(@camera(puzzle, size).focus)
  whole.zoomed(@zoom.scale, middle.x / size.x, middle.y / size.y)
}

// How far clockwise the keyboard lies on the screen. It's within half a turn, so that a finished
// field comes upright by the shorter way.
fn Viewpoint.keyboard_degrees(self, puzzle: Puzzle) -> Int {
  (puzzle.degrees + @turn + 180).floor_mod(360) - 180
}

// A finished field is turned upright.
pub fn Viewpoint.degrees_shown(self, puzzle: Puzzle) -> Int {
  if puzzle.field.is_solved() { 0 } else { @keyboard_degrees(puzzle) }
}

pub fn Viewpoint.camera(self, puzzle: Puzzle, size: Vector, has_story: Bool = false) -> Camera {
  angle = F64(@keyboard_degrees(puzzle)).to_radians()
  corner = corner_for(buttons_for(puzzle).size)
  whole = Camera.on_field(puzzle.field, angle, size, has_story: has_story, corner: corner)
  slide = Vector { x: (@zoom.x - 0.5) * size.x, y: (@zoom.y - 0.5) * size.y }
  Camera {
    ..whole,
    focus: whole.focus + slide.turned(-angle) / whole.key_size,
    key_size: whole.key_size * @zoom.scale,
  }
}
