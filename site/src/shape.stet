// Whether a word could have left a trail, judging only by what can be seen in the snow.
import ./keyboard { Letter, Letters, key_of }
import ./trail { Trail }

part fit_proofs
part on_print
part on_print_proofs

// The way from one key to another, which is at most from Q to P. A doubled letter goes nowhere.
data Hop { dx: Int, dy: Int } where -36 <= dx <= 36 and -8 <= dy <= 8

// From the key for the letter at one position, to the key for the letter at another.
fn hop(letters: Letters, from: Int, to: Int) -> Hop {
  require 0 <= from < letters.size and 0 <= to < letters.size

  (start, end) = (key_of(letters[from]), key_of(letters[to]))
  Hop { dx: end.x - start.x, dy: end.y - start.y }
}

// The dot and cross products, which give two hops' lengths and the angle between them. Turning the
// keyboard changes neither, but a mirror would.
fn Hop.products_with(self, other: Hop) -> (Int, Int) {
  (@dx * other.dx + @dy * other.dy, @dx * other.dy - @dy * other.dx)
}

// The claims have their own account of a hop, so that a slip in the code can't change them too.
spec data Step { x: Int, y: Int }

spec fn between(from: Letter, to: Letter) -> Step {
  Step { x: key_of(to).x - key_of(from).x, y: key_of(to).y - key_of(from).y }
}

spec fn step(letters: Letters, at: Int) -> Step {
  if 0 <= at < letters.size - 1 {
    between(letters[at], letters[at + 1])
  } else {
    Step { x: 0, y: 0 }
  }
}

spec fn dot(a: Step, b: Step) -> Int { a.x * b.x + a.y * b.y }
spec fn cross(a: Step, b: Step) -> Int { a.x * b.y - a.y * b.x }

spec fn agree_on(one: Letters, other: Letters, first: Int, second: Int) -> Bool {
  dot(step(one, first), step(one, second)) == dot(step(other, first), step(other, second))
    and cross(step(one, first), step(one, second)) == cross(step(other, first), step(other, second))
}

// The products of the hops that leave these two positions of a word.
fn products(letters: Letters, first: Int, second: Int) -> (Int, Int) {
  spec one = step(letters, first)
  spec other = step(letters, second)
  claim result.0 == dot(one, other) and result.1 == cross(one, other)

  hop(letters, first, first + 1).products_with(hop(letters, second, second + 1))
}

// Whether `word` has as many letters as the trail shows, and sliding and turning the keyboard
// could put its first keys under the prints.
pub fn fits(word: Letters, trail: Trail) -> Bool {
  claim never panics
  spec hops = trail.landed - 1
  claim result
    == (word.size == trail.word.size and every first in 0..hops {
      every second in 0..hops { agree_on(word, trail.word, first, second) }
    })

  if word.size != trail.word.size { return false }
  for first in 0..trail.landed - 1 {
    for second in 0..trail.landed - 1 {
      if products(word, first, second) != products(trail.word, first, second) { return false }
    }
  }

  true
}
