// The buried keyboard: which letters it has, and where their keys are.

// Places are measured in quarters of a key. The rows are staggered by whole quarters, so the rules
// compare places exactly, and only the drawing needs fractions.
pub const quarters_per_key = 4

pub type Letter = u8 where 'a' <= it <= 'z'

// Any run of letters, whether or not it's a word.
pub type Letters = Text where it.bytes.all(byte => 'a' <= byte <= 'z')

// The middle of a key, measured right and down from the middle of Q.
pub data Spot { x: Int, y: Int }

pub const alphabet: List<Letter> = List.filled_by(26, at => Letter('a' + u8(at)))

pub const rows: List<Letters> = ["qwertyuiop", "asdfghjkl", "zxcvbnm"]

pub table key_of(letter: Letter) -> Spot {
  'q' => Spot { x: 0, y: 0 }
  'w' => Spot { x: 4, y: 0 }
  'e' => Spot { x: 8, y: 0 }
  'r' => Spot { x: 12, y: 0 }
  't' => Spot { x: 16, y: 0 }
  'y' => Spot { x: 20, y: 0 }
  'u' => Spot { x: 24, y: 0 }
  'i' => Spot { x: 28, y: 0 }
  'o' => Spot { x: 32, y: 0 }
  'p' => Spot { x: 36, y: 0 }
  'a' => Spot { x: 1, y: 4 }
  's' => Spot { x: 5, y: 4 }
  'd' => Spot { x: 9, y: 4 }
  'f' => Spot { x: 13, y: 4 }
  'g' => Spot { x: 17, y: 4 }
  'h' => Spot { x: 21, y: 4 }
  'j' => Spot { x: 25, y: 4 }
  'k' => Spot { x: 29, y: 4 }
  'l' => Spot { x: 33, y: 4 }
  'z' => Spot { x: 3, y: 8 }
  'x' => Spot { x: 7, y: 8 }
  'c' => Spot { x: 11, y: 8 }
  'v' => Spot { x: 15, y: 8 }
  'b' => Spot { x: 19, y: 8 }
  'n' => Spot { x: 23, y: 8 }
  'm' => Spot { x: 27, y: 8 }
}

// A place therefore names one letter, which is what makes a trail readable.
pub proof fn no_two_letters_share_a_key(a: Letter, b: Letter) {
  claim (key_of(a) == key_of(b)) == (a == b)
}

pub fn capital(letter: u8) -> Text { "{Char(letter)}".upper_ascii() }
