// The turn that each morning's view was left at. It's saved apart from the progress, since it's
// written many times a second during a drag, and could otherwise overwrite another tab's move.
import json { Json }
import ./mornings { Morning }
import ./viewpoint { Turn }

data Kept { snowfall: u32, turn: Turn }
Kept is Json

pub type Turns { mornings: Map<Morning, Kept> = Map() }
pub Turns is Json

pub fn Turns.new() -> Turns {
  // A player who has never turned the view finds every field unturned.
  claim every morning: Morning {
    every snowfall: u32 { result.on(morning, snowfall) == 0 }
  }

  Turns {}
}

pub fn Turns.on(self, morning: Morning, snowfall: u32) -> Turn {
  kept = @mornings.get(morning) else return 0
  if kept.snowfall == snowfall { kept.turn } else { 0 }
}

pub fn Turns.keep(edit self, morning: Morning, snowfall: u32, turn: Turn) {
  // The turn is for this field alone, so fresh snow starts unturned.
  claim every other: u32 {
    @on(morning, other) == if other == snowfall { turn } else { 0 }
  }

  // Each morning keeps its own.
  claim every other: Morning {
    other == morning or every its_snowfall: u32 {
      @on(other, its_snowfall) == (old self).on(other, its_snowfall)
    }
  }

  @mornings[morning] = Kept { snowfall, turn }
}
