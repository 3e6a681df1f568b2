// Which footprints the picture has, and how each one looks.
import ./field { Field }
import ./keyboard { Letter, Spot, key_of }
import ./trail { Print, Trail }
import ./vector { Vector }

// A footprint that faces along `heading`, which is an angle on the keyboard.
pub data Mark { spot: Spot, heading: F64, is_deep: Bool, has_wings: Bool }

spec fn lands_on(trail: Trail, spot: Spot) -> Bool {
  any at in 0..trail.landed { key_of(trail.word[at]) == spot }
}

spec fn lands_twice_running_on(trail: Trail, spot: Spot) -> Bool {
  any at in 1..trail.landed {
    trail.word[at - 1] == trail.word[at] and key_of(trail.word[at]) == spot
  }
}

// The mark is on the key for one of the trail's letters, and is deep just if that one is doubled.
spec fn is_left_by(mark: Mark, trail: Trail) -> Bool {
  lands_on(trail, mark.spot) and mark.is_deep == lands_twice_running_on(trail, mark.spot)
}

pub fn marks_of(trail: Trail) -> List<Mark> {
  claim every mark in result { is_left_by(mark, trail) }
  claim every at in 0..trail.landed {
    any mark in result { mark.spot == key_of(trail.word[at]) }
  }

  prints = trail.prints()
  List.filled_by(prints.size, index => {
    print = prints[index]
    Mark {
      spot: print.spot,
      heading: heading(prints, index),
      // Where a trail comes back to a key, the deeper print is the one that shows.
      is_deep: prints.any(other => other.spot == print.spot and other.is_deep()),
      has_wings: print.to == trail.landed and trail.missing() > 0,
    }
  })
}

// The marks of a trail that isn't the bold one. They're left off the bold trail's keys, where
// a deep one could pass for its own, and off the swept keys.
pub fn marks_beside(bold: Trail, other: Trail, field: Field) -> List<Mark> {
  claim every mark in result { is_left_by(mark, other) and not lands_on(bold, mark.spot) }
  claim every mark in result {
    every letter in field.swept { mark.spot != key_of(letter) }
  }

  claim every at in 0..other.landed {
    spec letter = Letter(other.word[at])
    field.swept.has(letter)
      or lands_on(bold, key_of(letter))
      or any mark in result { mark.spot == key_of(letter) }
  }

  taken = field.swept_spots() + marks_of(bold).map(mark => mark.spot)
  marks_of(other).filter(mark => not taken.has(mark.spot))
}

// A print faces the next one. The last faces the way it came, so it tells nothing of what's
// missing.
fn heading(prints: [Print], index: Int) -> F64 {
  from = min(index, prints.size - 2)
  (Vector.at(prints[from + 1].spot) - Vector.at(prints[from].spot)).angle()
}

// Where the letter on a swept key goes to make way for a print, in keys from the middle.
pub const letter_corner = Vector { x: -0.22, y: -0.22 }

// A hop that goes `length` keys along the x axis is drawn as a curve, which sets off from the edge
// of the print and bows to its left, so that one there and one back don't hide each other. The
// arrowhead is at its crest, away from the other hops' ends.
pub data Curve { start: Vector, bow: Vector, crest: Vector }

pub fn Curve.of(length: F64) -> Curve {
  bow = Vector { x: length / 2.0, y: -min(0.14 + length * 0.16, 1.1) }
  start = Vector.toward(bow.angle()) * 0.33
  Curve { start, bow, crest: Vector { x: bow.x, y: (start.y + bow.y) / 2.0 } }
}

pub fn crest_between(from: Spot, to: Spot) -> Vector {
  hop = Vector.at(to) - Vector.at(from)
  Vector.at(from) + Curve.of(hop.length()).crest.turned(hop.angle())
}
