// The keyboard shortcuts. Every letter is needed for typing, so none of them is a letter.
import widgets/shortcuts { Command }
import ./viewpoint { Shift, turn_step }

pub type Shortcut = next_trail | previous_trail | clear_word | look(Shift) | help

pub const commands: List<Command<Shortcut>> = [
  Command { id: :next_trail, label: "Next trail", keys: "down" },
  Command { id: :previous_trail, label: "Previous trail", keys: "up" },
  Command { id: :clear_word, label: "Clear the word", keys: "escape" },
  Command { id: :look(:turn(-turn_step)), label: "Turn left", keys: "," },
  Command { id: :look(:turn(turn_step)), label: "Turn right", keys: "." },
  Command { id: :help, label: "How to play", keys: "?" },
]
