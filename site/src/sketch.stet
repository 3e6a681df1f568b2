// The trail that the typed letters would leave, laid over a real one for comparison.
import ./keyboard { Letters }
import ./trail { Print, Trail, prints_of }
import ./vector { Vector }

// A ring is broken unless it's exactly on the print that has its letter's number, or each of them.
pub data Ring { point: Vector, letter: u8, is_deep: Bool, is_broken: Bool = false }

// The sketch starts on the trail's first print, whatever its first letter is. While the keyboard's
// angle is a secret, it's also turned to set off the same way. So it shows only what the player
// could work out from the snow.
pub fn sketch(typed: Letters, trail: Trail, is_angle_known: Bool) -> List<Ring> {
  own = prints_of(typed[..min(typed.size, trail.landed)])
  real = trail.prints()
  turn = if is_angle_known { 0.0 } else { first_heading(real) - first_heading(own) }
  own.map(print => Ring {
    point: Vector.at(real[0].spot) + (Vector.at(print.spot) - Vector.at(own[0].spot)).turned(turn),
    letter: typed[print.from],
    is_deep: print.is_deep(),
  })
}

fn first_heading(prints: [Print]) -> F64 {
  [first, second, ..] = prints else return 0.0
  (Vector.at(second.spot) - Vector.at(first.spot)).angle()
}
