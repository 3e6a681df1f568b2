// Where the player is looking from. Nothing here changes the game.
import storage
import extra/zoomable/zoom { Zoom }
import ./game
import ./saved_turns { Turns }
import ./vector { Vector }
import ./viewpoint { Change, Viewpoint }

live saved = storage.slot("turns", Turns())
var closeness = Zoom()

pub live viewpoint = Viewpoint {
  turn: @saved.value.on(game.morning, game.snowfall),
  zoom: @closeness,
}

// A pinch, the wheel and a closer turn are measured against this.
var canvas_size = Vector { x: 1.0, y: 1.0 }

pub fn set_canvas_size(size: Vector) { @canvas_size = size }

pub fn move(change: Change) {
  next = @viewpoint.after(change, game.puzzle, @canvas_size)
  @closeness = next.zoom
  if next.turn != @viewpoint.turn {
    (morning, snowfall) = (game.morning, game.snowfall)
    @saved.change(it => it.keep(morning, snowfall, next.turn))
  }
}

pub fn show_whole_field() { @closeness = Zoom() }
