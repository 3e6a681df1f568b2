// What a mouse and fingers do to the view.
import extra/gestures
import ./dial { Dial }
import ./enter
import ./game
import ./looking
import ./vector { Vector }

var pointers = gestures.Pointers.new()

// There's none once a second finger is down, so the one that's left after a pinch turns nothing.
var dial: Dial? = none

fn degrees_dragged(event: PointerEvent) -> Int {
  offset = Vector { x: event.x - event.width / 2.0, y: event.y - event.height / 2.0 }
  if edit @dial is some(held) { held.follow(offset) } else { 0 }
}

pub fn press(event: PointerEvent) {
  if event.button != 0 { return }
  @pointers.press(event)
  @dial = if @pointers.count() == 1 { Dial() } else { none }
  _ = degrees_dragged(event)
}

pub fn move(event: PointerEvent) {
  motion = @pointers.move(event) else return
  degrees = degrees_dragged(event)
  is_turning = motion.pointer_count == 1 and looking.viewpoint.is_whole()
  looking.move(if is_turning { :turn(degrees) } else { :follow(motion) })
}

// Returns whether it was a click or a tap, and not a drag or a pinch.
pub fn lift(event: PointerEvent) -> Bool { @pointers.lift(event) }

pub fn cancel(event: PointerEvent) { @pointers.cancel(event) }

// A finished field leaves the wheel to the page.
pub fn roll_wheel(event: PointerEvent) {
  if game.field.is_solved() { return }
  event.prevent_default()
  looking.move(:follow(gestures.wheel(event, always_zooms: true)))
  enter.focus_word()
}
