// Whether a typed letter is exactly on the print that has its number. A near miss can be a tiny
// part of a key, so this compares whole numbers, and not the places that the rings are drawn at.
part of shape

// The position of the first letter that leaves the first key, or 0 if none has by `last`.
fn first_move(letters: Letters, last: Int) -> Int {
  require 0 <= last < letters.size
  claim 0 <= result <= last and (result == 0 or letters[result] != letters[0])
  claim every at in 0..(if result == 0 { last + 1 } else { result }) { letters[at] == letters[0] }

  for at in 1..=last {
    if letters[at] != letters[0] { return at }
  }

  0
}

// How far a letter's key is ahead and to the right, for someone on the first key who faces along
// the first hop. Both are multiplied by that hop's length, which keeps them whole.
fn bearing(letters: Letters, at: Int) -> (Int, Int) {
  require 0 <= at < letters.size
  spec first = offset(letters, first_move(letters, at))
  claim result.0 == dot(first, offset(letters, at))
    and result.1 == cross(first, offset(letters, at))

  facing = hop(letters, 0, first_move(letters, at))
  facing.products_with(hop(letters, 0, at))
}

// The typed letters start on the first print. While the angle is a secret, they also set off the
// trail's way, so a letter has to be as far from the start as its print, and on the same bearing.
pub fn is_on_print(typed: Letters, trail: Trail, at: Int, is_angle_known: Bool) -> Bool {
  require 0 <= at < typed.size and at < trail.landed
  claim never panics
  claim terminates

  (own, real) = (hop(typed, 0, at), hop(trail.word, 0, at))
  if is_angle_known { return own == real }
  is_as_far = own.dx * own.dx + own.dy * own.dy == real.dx * real.dx + real.dy * real.dy

  // The first hops may differ in length, so the bearings are compared by their directions alone.
  ((own_ahead, own_right), (ahead, right)) = (bearing(typed, at), bearing(trail.word, at))
  is_in_line = own_ahead * right == own_right * ahead
  is_opposite = own_ahead * ahead + own_right * right < 0
  is_as_far and is_in_line and not is_opposite
}
