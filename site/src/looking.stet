// Where the player is looking from. Nothing here changes the game.
import storage
import ./game
import ./turns { Turns }
import ./viewpoint { Shift, Viewpoint }

live saved = storage.slot("turns", Turns())
pub live viewpoint = Viewpoint { turn: @saved.value.on(game.morning, game.snowfall) }

pub fn move(shift: Shift) {
  next = @viewpoint.after(shift, game.puzzle)
  if next.turn != @viewpoint.turn {
    (morning, snowfall) = (game.morning, game.snowfall)
    @saved.change(it => it.keep(morning, snowfall, next.turn))
  }
}
