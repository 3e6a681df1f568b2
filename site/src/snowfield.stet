// The picture of the field. The snow has a canvas of its own, which is seldom painted, under the
// one for the things that move.
import browser
import icons { Icon }
import ./camera { Camera }
import ./enter
import ./game
import ./grid { Grid }
import ./grid_button
import ./keyboard { Letters }
import ./looking
import ./mornings { Morning }
import ./notices
import ./paint/pen { fresh_pen }
import ./paint/scene { Scene, paint_scene }
import ./paint/snow { paint_snow }
import ./pointing
import ./rings { rings_for }
import ./stage { Stage }
import ./vector { Vector }
import ./view_buttons { ViewButtons }

// Where the last frame was drawn from.
var camera: Camera? = none

// This goes up when the browser gives a canvas back blank, as it does after its graphics restart.
var wipes = 0

live has_story = game.morning == :first and game.field.swept.size == 0

fn lift_pointer(event: PointerEvent) {
  place = Vector { x: event.x, y: event.y }
  if pointing.lift(event) and @camera?.track_at(game.field, place, game.chosen) is some(index) {
    game.choose(index)
  }

  enter.focus_word()
}

// The pointer is only a shortcut here. The keys can choose a trail and move the view too.
pub view Snowfield() {
  <div class="field" on.wheel={pointing.roll_wheel(event)}>
    <canvas id="snow" aria-hidden="true" on.mount={await keep_snow_painted(element)}></canvas>
    <canvas
      id="marks"
      role="img"
      aria-label={notices.describe_trail(
        game.track.shown(),
        looking.viewpoint.degrees_shown(game.puzzle),
      )}
      class.movable={not game.field.is_solved()}
      on.pointerdown={pointing.press(event)}
      on.pointermove={pointing.move(event)}
      on.pointerup={lift_pointer(event)}
      on.pointercancel={pointing.cancel(event)}
      on.mousedown.prevent={}
      on.mount={await animate(element)}
    ></canvas>
    if @has_story {
      <p class="story">
        "Overnight, a robin hopped from key to key on a giant keyboard. The snow has hidden all but its tracks."
      </p>
    }
    if not game.is_angle_known {
      <p class="turned"><Icon name={icons.rotate_cw}/>"Angle unknown"</p>
    }
    if not game.field.is_solved() { <ViewButtons/> }
  </div>
}

fn size_of(canvas: HTMLCanvasElement) -> Vector {
  Vector { x: F64(max(canvas.client_width, 1)), y: F64(max(canvas.client_height, 1)) }
}

fn keep_snow_painted(canvas: HTMLCanvasElement) {
  canvas.on_contextrestored(_ => @wipes += 1)
  var painted: (Vector, Morning, Int)? = none
  loop {
    _ = await Window.next_frame()
    size = size_of(canvas)
    if painted == (size, game.morning, @wipes) { continue }
    paint_snow(fresh_pen(canvas, size) else return, size, game.morning)
    painted = (size, game.morning, @wipes)
  }
}

fn stage_at_rest(size: Vector) -> Stage {
  Stage.at_rest(game.puzzle, size, viewpoint: looking.viewpoint, has_story: @has_story)
}

fn animate(canvas: HTMLCanvasElement) {
  canvas.on_contextrestored(_ => @wipes += 1)
  var last_frame = await Window.next_frame()
  var stage = stage_at_rest(size_of(canvas))
  var opening = game.openings
  var painted: (Scene, Int)? = none
  loop {
    now = await Window.next_frame()
    size = size_of(canvas)
    if opening != game.openings or Window.matches_media("(prefers-reduced-motion: reduce)") {
      opening = game.openings
      stage = stage_at_rest(size)
    }

    // A hidden tab gets no frames, so a long gap counts as a short one.
    seconds = min(now - last_frame, 250.0) / 1000.0
    stage.advance(game.puzzle, size, seconds, viewpoint: looking.viewpoint, has_story: @has_story)
    last_frame = now

    // Most of the time the player is thinking, and there's nothing new to paint.
    scene = scene_on(stage)
    if painted == (scene, @wipes) { continue }
    paint_scene(fresh_pen(canvas, size) else return, scene, now / 1000.0)
    painted = (scene, @wipes)
    @camera = stage.camera
    looking.set_canvas_size(size)
  }
}

// A trail that was just solved stays bold for the robin's visit, unless the player has moved on.
fn scene_on(stage: Stage) -> Scene {
  bold = if game.reply?.tone == :good {
    stage.visited_track() else game.chosen
  } else {
    game.chosen
  }

  typed: Letters = if bold == game.chosen { game.draft } else { "" }
  Scene {
    stage,
    field: game.field,
    bold,
    rings: rings_for(typed, game.track.trail, game.is_angle_known),
    grid: if grid_button.has_grid {
      Grid.on_field(game.field, game.chosen, stage.camera)
    } else {
      none
    },
  }
}
