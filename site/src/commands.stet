// The keyboard shortcuts. Every letter is needed for typing, so none of them is a letter.
import widgets/shortcuts { Command }
import ./viewpoint { Change, turn_step }

pub type Shortcut = next_trail | previous_trail | clear_word | look(Change) | help

pub const commands: List<Command<Shortcut>> = [
  Command { id: :next_trail, label: "Next trail", keys: "down" },
  Command { id: :previous_trail, label: "Previous trail", keys: "up" },
  Command { id: :clear_word, label: "Clear the word", keys: "escape" },
  Command { id: :look(:turn(-turn_step)), label: "Turn left", keys: "," },
  Command { id: :look(:turn(turn_step)), label: "Turn right", keys: "." },
  Command { id: :look(:closer), label: "Closer", keys: "plus" },
  Command { id: :look(:further), label: "Further", keys: "-" },
  Command { id: :help, label: "How to play", keys: "?" },
]

// These are other ways to type a plus sign, which How to play needn't list.
pub const other_pluses: List<Command<Shortcut>> = [
  Command { id: :look(:closer), label: "Closer", keys: "=" },
  // Most keyboards need Shift for a plus sign, and the listener counts that as another shortcut.
  Command { id: :look(:closer), label: "Closer", keys: "shift+plus" },
]

// Which way an arrow slides the view while Shift is down.
pub table slide_for(key: Str) -> Change? {
  "ArrowLeft"  => :slide(-1.0, 0.0)
  "ArrowRight" => :slide(1.0, 0.0)
  "ArrowUp"    => :slide(0.0, -1.0)
  "ArrowDown"  => :slide(0.0, 1.0)
  else         => none
}
