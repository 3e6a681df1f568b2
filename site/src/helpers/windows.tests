// The sizes of window that the layouts are measured in.

// The game has to be in sight in a window that's at least as large as one of these.
pub const smallest_windows: List<(Int, Int)> = [(320, 568), (360, 550), (568, 320)]

// For each of the style sheet's layouts, the lowest such windows, at their narrowest and widest.
pub const tight_windows: List<(Int, Int)> = [
  // The field is above the desk.
  (320, 568), (360, 550), (420, 550), (559, 550), (608, 625), (609, 625), (320, 673), (420, 673),
  (672, 673), (320, 769), (768, 769), (832, 833),
  // It's beside the desk.
  (568, 320), (1500, 320), (568, 385), (1500, 385), (568, 481), (1500, 481), (626, 625),
  (1500, 625), (770, 769), (1500, 769),
]
