// The rings that show the trail that the typed letters would leave, laid over a real one.
import ./keyboard { Letters }
import ./shape { fits, is_on_print, slides_over }
import ./trail { Print, Trail, prints_of }
import ./vector { Vector }

// A ring is broken unless it's exactly on the print that has its letter's number, or each of them.
pub data Ring { point: Vector, letter: u8, is_deep: Bool, is_broken: Bool }

// The rings start on the trail's first print, whatever the first letter is. While the keyboard's
// angle is a secret, they're also turned to set off the same way. So they show only what the player
// could work out from the snow.
pub fn rings_for(typed: Letters, trail: Trail, is_angle_known: Bool) -> List<Ring> {
  spec prints = prints_of(typed[..min(typed.size, trail.landed)])
  claim result.size == prints.size and every index, print in prints {
    result[index].is_broken
      == any at in print.from..print.to { not is_on_print(typed, trail, at, is_angle_known) }
  }

  own = prints_of(typed[..min(typed.size, trail.landed)])
  real = trail.prints()
  turn = if is_angle_known { 0.0 } else { first_heading(real) - first_heading(own) }
  own.map(print => Ring {
    point: Vector.at(real[0].spot) + (Vector.at(print.spot) - Vector.at(own[0].spot)).turned(turn),
    letter: typed[print.from],
    is_deep: print.is_deep(),
    is_broken: not are_all_on_print(typed, trail, print, is_angle_known),
  })
}

pub proof fn no_ring_is_broken_just_when_all_are_on_prints(
  typed: Letters,
  trail: Trail,
  is_angle_known: Bool,
) {
  spec rings = rings_for(typed, trail, is_angle_known)
  spec count = min(typed.size, trail.landed)
  claim (every ring in rings { not ring.is_broken })
    == every at in 0..count { is_on_print(typed, trail, at, is_angle_known) }

  spec prints = prints_of(typed[..count])
  if every ring in rings { not ring.is_broken } {
    prove every index, print in prints {
      every at in print.from..print.to { is_on_print(typed, trail, at, is_angle_known) }
    }
  }
}

// Two trails that look alike break the same rings, whatever their missing letters are, wherever
// they lie on the keyboard and, while that's a secret, however it's turned.
pub proof fn a_broken_ring_tells_no_secret(
  typed: Letters,
  trail: Trail,
  other: Trail,
  is_angle_known: Bool,
) {
  require other.landed == trail.landed and fits(other.word, trail)
  require not is_angle_known or slides_over(other.word, trail)

  spec rings = rings_for(typed, trail, is_angle_known)
  spec others = rings_for(typed, other, is_angle_known)
  claim rings.size == others.size
    and every at, ring in rings { ring.is_broken == others[at].is_broken }

  prove every at in 0..min(typed.size, trail.landed) {
    is_on_print(typed, trail, at, is_angle_known) == is_on_print(typed, other, at, is_angle_known)
  } by {
    shape.trails_that_look_alike_take_the_same_letters(typed, trail, other, at, is_angle_known)
  }
}

fn are_all_on_print(typed: Letters, trail: Trail, print: Print, is_angle_known: Bool) -> Bool {
  require 0 <= print.from and print.to <= min(typed.size, trail.landed)
  claim result == every at in print.from..print.to { is_on_print(typed, trail, at, is_angle_known) }

  for at in print.from..print.to {
    if not is_on_print(typed, trail, at, is_angle_known) { return false }
  }

  true
}

fn first_heading(prints: [Print]) -> F64 {
  [first, second, ..] = prints else return 0.0
  (Vector.at(second.spot) - Vector.at(first.spot)).angle()
}
