// The picture of the field. The snow has a canvas of its own, which is seldom painted, under the
// one that's painted for every frame.
import browser
import ./camera { Camera }
import ./game
import ./mornings { Morning }
import ./paint/pen { fresh_pen }
import ./paint/snow { paint_snow }
import ./paint/trails { paint_ruler, paint_trails }
import ./vector { Vector }

pub view Snowfield() {
  <canvas id="snow" aria-hidden="true" on.mount={await keep_snow_painted(element)}></canvas>
  <canvas
    id="marks"
    role="img"
    aria-label="Tracks in the snow"
    on.mount={await animate(element)}
  ></canvas>
}

fn size_of(canvas: HTMLCanvasElement) -> Vector {
  Vector { x: F64(max(canvas.client_width, 1)), y: F64(max(canvas.client_height, 1)) }
}

fn keep_snow_painted(canvas: HTMLCanvasElement) {
  var painted: (Vector, Morning)? = none
  loop {
    _ = await Window.next_frame()
    size = size_of(canvas)
    if painted == (size, game.morning) { continue }
    paint_snow(fresh_pen(canvas, size) else return, size, game.morning)
    painted = (size, game.morning)
  }
}

fn animate(canvas: HTMLCanvasElement) {
  loop {
    _ = await Window.next_frame()
    camera = Camera.on_field(game.field, F64(game.puzzle.degrees).to_radians(), size_of(canvas))
    pen = fresh_pen(canvas, camera.size) else return
    paint_ruler(pen, camera)
    paint_trails(pen, camera, game.field, game.chosen)
  }
}
