// The button that shows or hides the grid, and the choice that it keeps for every morning.
import icons { Icon }
import storage
import ./progress { Progress }

live saved_choice = storage.slot("has_grid", false)
pub live has_grid = @saved_choice.value

// As with the view's buttons, a pointer gives the focus back to the word, so that Enter checks it.
pub view GridButton() {
  // The grid is free. Answers, misses, hints and stars all come from recorded moves.
  claim never uses Progress.record

  <button
    aria-pressed={@has_grid}
    on.click={
      @saved_choice.set(not @has_grid)
      if event.click_count > 0 { Window.focus("word") }
    }
  >
    <Icon name={icons.grid_3x3}/>"Grid"
  </button>
}
