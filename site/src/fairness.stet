// Which trails may be put in a field.
//
// Any built-in word that fits a trail has to be accepted, and then its keys are swept. If such a
// word fitted only by moving the keyboard, its keys would turn up away from the prints, and the
// other trails would make no sense. So a trail like that is never used.
import ./keyboard { Letters, key_of }
import ./shape { fits }
import ./trail { Trail }

// Whether `word` would leave these very prints, with the keyboard where it really is.
pub fn stands_on(word: Letters, trail: Trail) -> Bool {
  claim if result {
    word.size == trail.word.size
      and every at in 0..trail.landed { key_of(word[at]) == key_of(trail.word[at]) }
  }

  if word.size != trail.word.size { return false }

  // If the robin flew off halfway through a doubled letter, the last print wouldn't be deep.
  splits_a_double = trail.landed < word.size and word[trail.landed] == word[trail.landed - 1]
  not splits_a_double and word.bytes[..trail.landed] == trail.word.bytes[..trail.landed]
}

pub fn is_fair(trail: Trail, built_in: [Letters]) -> Bool {
  built_in.has(trail.word) and built_in.all(word => not fits(word, trail) or stands_on(word, trail))
}

// So a shallow last print never stands for the first half of a doubled letter.
pub proof fn a_fair_trail_never_stops_inside_a_double(trail: Trail, built_in: [Letters]) {
  require is_fair(trail, built_in) and trail.landed < trail.word.size
  claim trail.word[trail.landed] != trail.word[trail.landed - 1]
}
