// The twelve mornings of a winter, and how each one's trails are chosen.
import json { Json }
import random
import ./field { Field }
import ./keyboard { Letters }
import ./themes { Theme }
import ./trail { Trail }
import ./words { built_in }

// `flights` is how many of the trails are interrupted. The keyboard is turned one way or the other
// by between `least_turn` and `most_turn` degrees.
pub table Morning | theme: Theme | trails: Int | shortest: Int | longest: Int | flights: Int
    | least_turn: Int | most_turn: Int {
  first    | :winter  | 3 | 4 | 5 | 0 | 0   | 0
  second   | :animals | 3 | 4 | 6 | 0 | 0   | 0
  third    | :kitchen | 3 | 5 | 6 | 1 | 0   | 0
  fourth   | :garden  | 4 | 4 | 7 | 1 | 0   | 0
  fifth    | :seaside | 4 | 5 | 8 | 2 | 0   | 0
  sixth    | :fruit   | 3 | 4 | 6 | 0 | 15  | 35
  seventh  | :home    | 3 | 5 | 7 | 1 | 25  | 60
  eighth   | :music   | 4 | 4 | 7 | 1 | 50  | 110
  ninth    | :travel  | 4 | 5 | 8 | 2 | 60  | 140
  tenth    | :sky     | 4 | 5 | 8 | 2 | 130 | 180
  eleventh | :tales   | 4 | 5 | 8 | 3 | 20  | 180
  twelfth  | :birds   | 5 | 4 | 8 | 3 | 70  | 120
}

pub Morning is Json

pub fn Morning.number(self) -> Int { Int(self) + 1 }
pub fn Morning.is_turned(self) -> Bool { @most_turn > 0 }
pub fn Morning.next(self) -> Morning? { Morning.all.get(Int(self) + 1) }

// A field as the player finds it. The keyboard is turned clockwise by `degrees`.
pub data Puzzle { field: Field, degrees: Int }

// Even the hardest morning takes a few hundred tries at most.
const most_tries = 20_000

// Each snowfall gives a morning new trails, and gives everyone the same ones.
pub fn Morning.puzzle(self, snowfall: Int) -> Puzzle {
  if self == :first and snowfall == 0 { return welcome() }

  var rng = random.stream(snowfall, Int(self))
  degrees = rng.between(@least_turn, @most_turn) * (if rng.chance(0.5) { 1 } else { -1 })
  words = @theme.words().filter(word => @shortest <= word.size <= @longest)
  for _ in 0..most_tries {
    trails = @cut(rng.sample(words, Size(@trails)), edit rng) else continue
    if not help_each_other(trails) { continue }
    return Puzzle { field: Field.of(trails, built_in) else continue, degrees }
  }

  panic("no fair trails were found")
}

// The very first trail is one that nearly everyone will think of.
fn welcome() -> Puzzle {
  trails = [Trail.whole("snow"), Trail.whole("wind"), Trail.whole("chill")]
  Puzzle { field: Field.of(trails, built_in) else panic("the first trails are unfair"), degrees: 0 }
}

// Fewer prints than this would hardly have a shape.
const fewest_prints = 3

// Interrupts the last few words about halfway. Returns none if one of them is too short for that.
fn Morning.cut(self, words: [Letters], edit rng: random.Rng) -> List<Trail>? {
  var trails = List<Trail>()
  for at, word in words {
    missing = if at < @trails - @flights { 0 } else { rng.between(2, word.size / 2) }
    trail = Trail { word, landed: word.size - missing }
    if trail.prints().size < fewest_prints { return none }
    trails.push(trail)
  }

  trails
}

// Whether each trail has a print that another word would uncover, and one that none would.
fn help_each_other(trails: [Trail]) -> Bool {
  trails.all(trail => {
    others = trails.filter(other => other != trail).flat_map(other => other.word.bytes)
    shared = trail.visible().bytes.count(letter => others.has(letter))
    0 < shared < trail.landed
  })
}
