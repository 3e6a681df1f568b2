// The robin comes back for each word that's solved, and hops it out again to sweep its keys.
import math { pi }
import ./keyboard { Letter, Letters, key_of }
import ./vector { Vector }

const seconds_to_fly = 0.55
const seconds_to_hop = 0.26

// When the robin lands on the letter at this position of its word.
pub fn landing_time(position: Int) -> F64 { seconds_to_fly + seconds_to_hop * F64(position) }

pub data Visit { word: Letters, seconds: F64 = 0.0 } where not word.is_empty()

// The robin is `height` keys above a point of the keyboard, and is on its way along `heading`.
pub data Pose { point: Vector, height: F64 = 0.0, heading: Vector, is_flying: Bool = false }

// It sits on the keyboard's top edge once the morning is over.
pub const perched = Pose { point: Vector { x: 6.5, y: -0.55 }, heading: Vector { x: -1.0 } }

pub fn Visit.is_over(self) -> Bool { @seconds >= landing_time(@word.size - 1) + seconds_to_fly }

// Whether the robin has yet to reach this letter's key.
pub fn Visit.is_bound_for(self, letter: Letter) -> Bool {
  position = @word.find(letter) else return false
  @seconds < landing_time(position)
}

// After the last letter it flies away, or else to its perch.
pub fn Visit.pose(self, is_staying: Bool) -> Pose {
  stops = @word.bytes.map(letter => Vector.at(key_of(Letter(letter))))
  if @seconds < seconds_to_fly {
    sky = Pose { point: stops[0] - Vector { x: 3.0 }, height: 8.0, heading: Vector {} }
    return flight(sky, Pose { point: stops[0], heading: Vector {} }, @seconds / seconds_to_fly)
  }

  hops = (@seconds - seconds_to_fly) / seconds_to_hop
  done = hops.floor().to_int_clamped(0, stops.size - 1)
  if done < stops.size - 1 { return hop(stops[done], stops[done + 1], hops - F64(done)) }
  sky = Pose { point: stops[done] + Vector { x: 3.0 }, height: 8.0, heading: Vector {} }
  part = (@seconds - landing_time(done)) / seconds_to_fly
  flight(
    Pose { point: stops[done], heading: Vector {} },
    if is_staying { perched } else { sky },
    part,
  )
}

fn hop(from: Vector, to: Vector, part: F64) -> Pose {
  height = (0.35 + 0.1 * (to - from).length()) * (pi * part).sin()
  Pose { point: from + (to - from) * part, height, heading: to - from }
}

// A flight is slowest near the ground.
fn flight(from: Pose, to: Pose, part: F64) -> Pose {
  height = from.height * (1.0 - part).powi(2) + to.height * part.powi(2) + 0.5 * (pi * part).sin()
  heading = to.point - from.point
  Pose { point: from.point + heading * part, height, heading, is_flying: true }
}
