// Whether a word could have left a trail, judging only by what can be seen in the snow.
import ./keyboard { Letter, Letters, key_of }
import ./trail { Trail }

part fit_proofs
part on_print
part on_print_proofs

// The way from one key to the next, which is at most from Q to P. A doubled letter goes nowhere.
data Hop { dx: Int, dy: Int } where -36 <= dx <= 36 and -8 <= dy <= 8

fn hop_after(letters: Letters, at: Int) -> Hop {
  require 0 <= at < letters.size - 1

  (from, to) = (key_of(letters[at]), key_of(letters[at + 1]))
  Hop { dx: to.x - from.x, dy: to.y - from.y }
}

// The claims have their own account of a hop, so that a slip in the code can't change them too.
spec data Step { x: Int, y: Int }

spec fn between(from: Letter, to: Letter) -> Step {
  Step { x: key_of(to).x - key_of(from).x, y: key_of(to).y - key_of(from).y }
}

spec fn step(letters: Letters, at: Int) -> Step {
  if 0 <= at < letters.size - 1 {
    between(letters[at], letters[at + 1])
  } else {
    Step { x: 0, y: 0 }
  }
}

spec fn dot(a: Step, b: Step) -> Int { a.x * b.x + a.y * b.y }
spec fn cross(a: Step, b: Step) -> Int { a.x * b.y - a.y * b.x }

spec fn agree_on(one: Letters, other: Letters, first: Int, second: Int) -> Bool {
  dot(step(one, first), step(one, second)) == dot(step(other, first), step(other, second))
    and cross(step(one, first), step(one, second)) == cross(step(other, first), step(other, second))
}

// The dot and cross products of two of a word's hops, which give their lengths and the angle
// between them. Turning the keyboard changes neither, but a mirror would.
fn products(letters: Letters, first: Int, second: Int) -> (Int, Int) {
  spec one = step(letters, first)
  spec other = step(letters, second)
  claim result.0 == dot(one, other) and result.1 == cross(one, other)

  (a, b) = (hop_after(letters, first), hop_after(letters, second))
  (a.dx * b.dx + a.dy * b.dy, a.dx * b.dy - a.dy * b.dx)
}

// Whether `word` has as many letters as the trail shows, and sliding and turning the keyboard
// could put its first keys under the prints.
pub fn fits(word: Letters, trail: Trail) -> Bool {
  claim never panics
  spec hops = trail.landed - 1
  claim result
    == (word.size == trail.word.size and every first in 0..hops {
      every second in 0..hops { agree_on(word, trail.word, first, second) }
    })

  if word.size != trail.word.size { return false }
  for first in 0..trail.landed - 1 {
    for second in 0..trail.landed - 1 {
      if products(word, first, second) != products(trail.word, first, second) { return false }
    }
  }

  true
}
