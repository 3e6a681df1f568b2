// The picture of the field. The snow has a canvas of its own, which is seldom painted, under the
// one that's painted for every frame.
import browser
import icons { Icon }
import ./camera { Camera }
import ./game
import ./mornings { Morning }
import ./notices
import ./paint/bird { paint_robin }
import ./paint/keys { paint_keys, paint_letters, paint_puffs }
import ./paint/labels { paint_labels }
import ./paint/pen { Pen, fresh_pen }
import ./paint/rings { paint_sketch }
import ./paint/snow { paint_snow }
import ./paint/trails { paint_trails }
import ./sketch { sketch }
import ./stage { Stage }
import ./vector { Vector }

// Where the last frame was drawn from.
var camera: Camera? = none

fn choose_print(event: PointerEvent) {
  place = Vector { x: event.x, y: event.y }
  if @camera?.track_at(game.field, place, game.chosen) is some(index) { game.choose(index) }
  Window.focus("word")
}

// A click is only a shortcut here. The tabs choose a trail from the keyboard.
pub view Snowfield() {
  <div class="field" role="presentation" on.click={choose_print(event)}>
    <canvas id="snow" aria-hidden="true" on.mount={await keep_snow_painted(element)}></canvas>
    <canvas
      id="marks"
      role="img"
      aria-label={notices.describe_trail(game.track.trail, game.puzzle.degrees)}
      on.mount={await animate(element)}
    ></canvas>
    if game.morning == :first and game.field.swept.size == 0 {
      <p class="story">
        "Overnight, a robin hopped from key to key on a giant keyboard. The snow has hidden all but its tracks."
      </p>
    }
    if not game.is_angle_known {
      <p class="turned"><Icon name={icons.rotate_cw}/>"Angle unknown"</p>
    }
  </div>
}

fn size_of(canvas: HTMLCanvasElement) -> Vector {
  Vector { x: F64(max(canvas.client_width, 1)), y: F64(max(canvas.client_height, 1)) }
}

fn keep_snow_painted(canvas: HTMLCanvasElement) {
  var painted: (Vector, Morning)? = none
  loop {
    _ = await Window.next_frame()
    size = size_of(canvas)
    if painted == (size, game.morning) { continue }
    paint_snow(fresh_pen(canvas, size) else return, size, game.morning)
    painted = (size, game.morning)
  }
}

fn animate(canvas: HTMLCanvasElement) {
  var last_frame = await Window.next_frame()
  var stage = Stage.at_rest(game.puzzle, size_of(canvas))
  var opening = game.openings
  loop {
    now = await Window.next_frame()
    size = size_of(canvas)
    is_still = Window.matches_media("(prefers-reduced-motion: reduce)")
    if is_still or opening != game.openings or size != stage.camera.size {
      opening = game.openings
      stage = Stage.at_rest(game.puzzle, size)
    }

    // A hidden tab gets no frames, so a long gap counts as a short one.
    stage.advance(game.puzzle, min(now - last_frame, 250.0) / 1000.0)
    last_frame = now
    @camera = stage.camera
    paint(fresh_pen(canvas, size) else return, stage, now / 1000.0)
  }
}

fn paint(pen: Pen, stage: Stage, seconds: F64) {
  // A trail that was just solved stays up for the robin, unless the player has moved on.
  shown = if game.reply is none { game.chosen } else { stage.visited_track() else game.chosen }
  track = game.field.tracks[shown]
  paint_keys(pen, stage, game.field)
  paint_trails(pen, stage.camera, game.field, shown)
  paint_letters(pen, stage, if track.answer is none { track.trail.visible() } else { "" })
  if shown == game.chosen {
    paint_sketch(pen, stage.camera, sketch(game.draft, track.trail, game.is_angle_known))
  }

  paint_labels(pen, stage.camera, game.field, shown)
  paint_puffs(pen, stage)
  if stage.robin() is some(pose) { paint_robin(pen, stage.camera, pose, seconds) }
}
