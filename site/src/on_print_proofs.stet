// Proofs that `is_on_print` agrees with `fits`, and tells nothing that the prints don't.
part of shape

spec fn offset(letters: Letters, at: Int) -> Step {
  if 0 <= at < letters.size { between(letters[0], letters[at]) } else { Step { x: 0, y: 0 } }
}

spec fn square(step: Step) -> Int { dot(step, step) }

// Whether sliding alone could put a word's first keys under the prints.
pub spec fn slides_over(word: Letters, trail: Trail) -> Bool {
  every at in 0..trail.landed { offset(word, at) == offset(trail.word, at) }
}

pub proof fn a_word_that_is_on_every_print_fits(word: Letters, trail: Trail, is_angle_known: Bool) {
  require word.size == trail.word.size
  require every at in 0..trail.landed { is_on_print(word, trail, at, is_angle_known) }
  claim fits(word, trail)

  // With the angle known, sliding is enough.
  if is_angle_known {
    a_word_that_can_be_laid_over_a_trail_fits(word, trail, Rotation { cos: 1, sin: 0, scale: 1 })
    return
  }

  they_move_off_together(word, trail.word, trail.landed - 1)
  spec first = first_move(word, trail.landed - 1)
  if first == 0 { return }

  // The rotation is the one that takes the trail's first hop onto the word's.
  spec (a, to_a) = (offset(trail.word, first), offset(word, first))
  one_hop_settles_the_rotation(a, a, to_a, to_a)
  prove every at in 0..trail.landed { places(rotation_between(a, to_a), word, trail, at) } by {
    spec (b, to_b) = (offset(trail.word, at), offset(word, at))
    if at >= first {
      one_bearing_is_one_place(word, trail, at)
      one_hop_settles_the_rotation(a, b, to_a, to_b)
    }
  }

  a_word_that_can_be_laid_over_a_trail_fits(word, trail, rotation_between(a, to_a))
}

pub proof fn the_robins_letters_are_on_their_prints(
  word: Letters,
  trail: Trail,
  at: Int,
  is_angle_known: Bool,
) {
  require 0 <= at < trail.landed <= word.size
  require every earlier in 0..=at { word[earlier] == trail.word[earlier] }
  claim is_on_print(word, trail, at, is_angle_known)

  prove first_move(word, at) == first_move(trail.word, at)
  prove bearing(word, at) == bearing(trail.word, at)
}

pub proof fn trails_that_look_alike_take_the_same_letters(
  typed: Letters,
  trail: Trail,
  other: Trail,
  at: Int,
  is_angle_known: Bool,
) {
  require 0 <= at < typed.size and at < trail.landed and other.landed == trail.landed
  require fits(other.word, trail) and (not is_angle_known or slides_over(other.word, trail))
  claim is_on_print(typed, trail, at, is_angle_known)
    == is_on_print(typed, other, at, is_angle_known)

  if is_angle_known {
    prove offset(other.word, at) == offset(trail.word, at)
    return
  }

  a_word_that_fits_can_be_laid_over_the_trail(other.word, trail)
  prove every one in 0..=at {
    every two in 0..=at {
      dot(offset(other.word, one), offset(other.word, two))
          == dot(offset(trail.word, one), offset(trail.word, two))
        and cross(offset(other.word, one), offset(other.word, two))
          == cross(offset(trail.word, one), offset(trail.word, two))
    }
  } by {
    a_fit_keeps_products(other.word, trail, one, two)
  }

  they_move_off_together(other.word, trail.word, at)
  prove bearing(other.word, at) == bearing(trail.word, at)
}

proof fn a_fit_keeps_products(word: Letters, trail: Trail, one: Int, two: Int) {
  require fits(word, trail) and 0 <= one < trail.landed and 0 <= two < trail.landed

  spec (a, b) = (offset(trail.word, one), offset(trail.word, two))
  spec (to_a, to_b) = (offset(word, one), offset(word, two))
  claim dot(to_a, to_b) == dot(a, b) and cross(to_a, to_b) == cross(a, b)

  a_word_that_fits_can_be_laid_over_the_trail(word, trail)
  prove every rotation: Rotation {
    not lays_over(rotation, word, trail)
      or (dot(to_a, to_b) == dot(a, b) and cross(to_a, to_b) == cross(a, b))
  } by {
    if lays_over(rotation, word, trail) { a_rotation_keeps_products(rotation, a, b, to_a, to_b) }
  }
}

// Words whose letters are equally far from their first keys leave those keys at the same letter.
proof fn they_move_off_together(one: Letters, other: Letters, last: Int) {
  require 0 <= last < one.size and last < other.size
  require every at in 0..=last { square(offset(one, at)) == square(offset(other, at)) }
  claim first_move(one, last) == first_move(other, last)

  prove every at in 0..=last { (one[at] == one[0]) == (other[at] == other[0]) } by {
    // Being no way off means being the first letter again, in either word.
    only_the_same_key_is_no_way_off(one[0], one[at])
    only_the_same_key_is_no_way_off(other[0], other[at])
  }
}

proof fn only_the_same_key_is_no_way_off(from: Letter, to: Letter) {
  claim (square(between(from, to)) == 0) == (from == to)
}

// With first hops of the same length, bearings are in the same units.
proof fn one_bearing_is_one_place(word: Letters, trail: Trail, at: Int) {
  require 0 <= at < word.size and at < trail.landed and is_on_print(word, trail, at, false)

  spec (a, b) = (offset(trail.word, first_move(trail.word, at)), offset(trail.word, at))
  spec (to_a, to_b) = (offset(word, first_move(word, at)), offset(word, at))

  require square(to_a) == square(a)

  claim dot(to_a, to_b) == dot(a, b) and cross(to_a, to_b) == cross(a, b)

  spec p = Step { x: bearing(word, at).0, y: bearing(word, at).1 }
  spec q = Step { x: bearing(trail.word, at).0, y: bearing(trail.word, at).1 }
  prove square(to_b) == square(b)

  // Each bearing is as long as its two steps multiplied, so they're equally long.
  products_make_up_lengths(to_a, to_b, p)
  products_make_up_lengths(a, b, q)
  parallel_steps_of_one_length_are_equal(p, q)
}

proof fn products_make_up_lengths(a: Step, b: Step, products: Step) {
  require products == Step { x: dot(a, b), y: cross(a, b) }
  claim square(products) == square(a) * square(b)
}

proof fn parallel_steps_of_one_length_are_equal(p: Step, q: Step) {
  require square(p) == square(q) and cross(p, q) == 0 and dot(p, q) >= 0
  claim p == q

  prove dot(p, q) == square(p)
}
