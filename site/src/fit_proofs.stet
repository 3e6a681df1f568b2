// Proofs that `fits` means what a player would take it to: the word's keys can be slid and turned,
// with no mirror or stretch, until they lie under the prints.
part of shape

// A rotation by the angle whose cosine is `cos / scale`, and whose sine is `sin / scale`. Keys are
// on a grid, so any rotation that takes one hop onto another is a pair of fractions like this.
spec data Rotation { cos: Int, sin: Int, scale: Int }

spec fn keeps_lengths(rotation: Rotation) -> Bool {
  rotation.scale > 0
    and rotation.cos * rotation.cos + rotation.sin * rotation.sin == rotation.scale * rotation.scale
}

spec fn takes(rotation: Rotation, from: Step, to: Step) -> Bool {
  rotation.cos * from.x - rotation.sin * from.y == rotation.scale * to.x
    and rotation.sin * from.x + rotation.cos * from.y == rotation.scale * to.y
}

// With the first print pinned to the word's first key, the rotation takes this print to its key.
spec fn places(rotation: Rotation, word: Letters, trail: Trail, at: Int) -> Bool {
  takes(rotation, between(trail.word[0], trail.word[at]), between(word[0], word[at]))
}

spec fn lays_over(rotation: Rotation, word: Letters, trail: Trail) -> Bool {
  keeps_lengths(rotation) and every at in 0..trail.landed { places(rotation, word, trail, at) }
}

pub proof fn a_word_that_can_be_laid_over_a_trail_fits(
  word: Letters,
  trail: Trail,
  rotation: Rotation,
) {
  require word.size == trail.word.size and lays_over(rotation, word, trail)
  claim fits(word, trail)

  spec hops = trail.landed - 1
  prove every at in 0..hops { takes(rotation, step(trail.word, at), step(word, at)) } by {
    prove places(rotation, word, trail, at) and places(rotation, word, trail, at + 1)
  }

  prove every first in 0..hops {
    every second in 0..hops { agree_on(word, trail.word, first, second) }
  } by {
    spec (a, b) = (step(trail.word, first), step(trail.word, second))
    a_rotation_keeps_products(rotation, a, b, step(word, first), step(word, second))
  }
}

pub proof fn a_word_that_fits_can_be_laid_over_the_trail(word: Letters, trail: Trail) {
  require fits(word, trail)
  claim any rotation: Rotation { lays_over(rotation, word, trail) }

  // The rotation is the one for any hop that goes somewhere. If none does, there's no need to turn.
  spec hops = range_list(0, trail.landed - 1)
  if hops.first_where(at => step(trail.word, at) != Step { x: 0, y: 0 }) is some(first) {
    spec (a, to_a) = (step(trail.word, first), step(word, first))
    one_hop_settles_the_rotation(a, a, to_a, to_a)
    prove every at in 0..hops.size {
      takes(rotation_between(a, to_a), step(trail.word, at), step(word, at))
    } by {
      one_hop_settles_the_rotation(a, step(trail.word, at), to_a, step(word, at))
    }

    hops_add_up(rotation_between(a, to_a), word, trail, trail.landed)
  } else {
    spec straight = Rotation { cos: 1, sin: 0, scale: 1 }
    prove every at in 0..hops.size { takes(straight, step(trail.word, at), step(word, at)) } by {
      prove hops[at] == at and agree_on(word, trail.word, at, at)
    }

    hops_add_up(straight, word, trail, trail.landed)
  }
}

proof fn a_rotation_keeps_products(rotation: Rotation, a: Step, b: Step, to_a: Step, to_b: Step) {
  require keeps_lengths(rotation) and takes(rotation, a, to_a) and takes(rotation, b, to_b)
  claim dot(to_a, to_b) == dot(a, b) and cross(to_a, to_b) == cross(a, b)

  spec (c, s, n) = (rotation.cos, rotation.sin, rotation.scale)
  spec (p, q) = (
    Step { x: c * a.x - s * a.y, y: s * a.x + c * a.y },
    Step { x: c * b.x - s * b.y, y: s * b.x + c * b.y },
  )
  prove dot(p, q) == (c * c + s * s) * dot(a, b) and cross(p, q) == (c * c + s * s) * cross(a, b)
  scaling(n, to_a, to_b, p, q)

  // Both sides are scaled alike, so the dot products are equal.
  cancel(n * n, c * c + s * s, dot(to_a, to_b), dot(a, b))

  // The cross product's sign is what tells a rotation from a mirror.
  cancel(n * n, c * c + s * s, cross(to_a, to_b), cross(a, b))
}

proof fn scaling(n: Int, a: Step, b: Step, long_a: Step, long_b: Step) {
  require long_a == Step { x: n * a.x, y: n * a.y } and long_b == Step { x: n * b.x, y: n * b.y }
  claim dot(long_a, long_b) == n * n * dot(a, b) and cross(long_a, long_b) == n * n * cross(a, b)
}

proof fn cancel(factor: Int, same: Int, a: Int, b: Int) {
  require factor > 0 and factor == same and factor * a == same * b
  claim a == b
}

spec fn rotation_between(from: Step, to: Step) -> Rotation {
  Rotation { cos: dot(from, to), sin: cross(from, to), scale: dot(from, from) }
}

proof fn one_hop_settles_the_rotation(a: Step, b: Step, to_a: Step, to_b: Step) {
  require a != Step { x: 0, y: 0 } and dot(to_a, to_a) == dot(a, a)
  require dot(to_a, to_b) == dot(a, b) and cross(to_a, to_b) == cross(a, b)
  claim keeps_lengths(rotation_between(a, to_a))
  claim takes(rotation_between(a, to_a), b, to_b)

  // Turning b gives so much of to_a, and so much of the step at right angles to it.
  prove dot(a, to_a) * b.x - cross(a, to_a) * b.y == dot(a, b) * to_a.x - cross(a, b) * to_a.y

  // Its y goes the same way.
  prove cross(a, to_a) * b.x + dot(a, to_a) * b.y == dot(a, b) * to_a.y + cross(a, b) * to_a.x

  // And to_b is made of the same amounts of each.
  prove dot(to_a, to_a) * to_b.x == dot(to_a, to_b) * to_a.x - cross(to_a, to_b) * to_a.y

  // Its y goes the same way.
  prove dot(to_a, to_a) * to_b.y == dot(to_a, to_b) * to_a.y + cross(to_a, to_b) * to_a.x
}

proof fn hops_add_up(rotation: Rotation, word: Letters, trail: Trail, count: Int) {
  require word.size == trail.word.size and 1 <= count <= trail.landed
  require every at in 0..trail.landed - 1 { takes(rotation, step(trail.word, at), step(word, at)) }
  claim every at in 0..count { places(rotation, word, trail, at) }

  if count > 1 {
    hops_add_up(rotation, word, trail, count - 1)
    prove places(rotation, word, trail, count - 2)
    prove takes(rotation, step(trail.word, count - 2), step(word, count - 2))
    prove places(rotation, word, trail, count - 1)
  }
}
