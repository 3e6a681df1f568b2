// The button that shows or hides the grid, and the choice that it keeps for every morning.
import icons { Icon }
import storage
import ./enter
import ./progress { Progress }

live saved_choice = storage.slot("has_grid", false)
pub live has_grid = @saved_choice.value

pub view GridButton() {
  // The grid is free. Answers, misses, hints and stars all come from recorded moves.
  claim never uses Progress.record

  <button
    aria-pressed={@has_grid}
    on.click={
      @saved_choice.set(not @has_grid)
      enter.focus_word_unless_tabbed(event)
    }
  >
    <Icon name={icons.grid_3x3}/>"Grid"
  </button>
}
