// The state of the game, and the things that a player can do to it.
import ./mornings { Morning }

pub var morning = Morning.first
pub live puzzle = @morning.puzzle(0)
pub live field = @puzzle.field

// The index of the track that the player is working on.
pub var chosen = 0

pub fn choose(index: Int) { @chosen = index }
