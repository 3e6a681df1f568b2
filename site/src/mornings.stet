// The twelve mornings of a winter, and how each one's trails are chosen.
import json { Json }
import random
import ./fairness { is_fair }
import ./field { Field }
import ./keyboard { Letters }
import ./themes { Theme }
import ./trail { Trail }
import ./words { built_in }

part variety

// `flights` is how many of the trails are interrupted. The keyboard is turned one way or the other
// by between `least_turn` and `most_turn` degrees.
pub table Morning | theme: Theme | trails: Int | shortest: Int | longest: Int | flights: Int
    | least_turn: Int | most_turn: Int {
  first    | :winter  | 3 | 4 | 5 | 0 | 0   | 0
  second   | :animals | 3 | 4 | 6 | 0 | 0   | 0
  third    | :kitchen | 3 | 5 | 6 | 1 | 0   | 0
  fourth   | :garden  | 4 | 4 | 7 | 1 | 0   | 0
  fifth    | :seaside | 4 | 5 | 8 | 2 | 0   | 0
  sixth    | :fruit   | 3 | 4 | 6 | 0 | 15  | 35
  seventh  | :home    | 3 | 5 | 7 | 1 | 25  | 60
  eighth   | :music   | 4 | 4 | 7 | 1 | 50  | 110
  ninth    | :travel  | 4 | 5 | 8 | 2 | 60  | 140
  tenth    | :sky     | 4 | 5 | 8 | 2 | 130 | 180
  eleventh | :tales   | 4 | 5 | 8 | 3 | 20  | 180
  twelfth  | :birds   | 5 | 4 | 8 | 3 | 70  | 120
}

pub Morning is Json

pub fn Morning.number(self) -> Int { Int(self) + 1 }
pub fn Morning.next(self) -> Morning? { Morning.all.get(Int(self) + 1) }

// A field as the player finds it. The keyboard is turned clockwise by `degrees`.
pub data Puzzle { field: Field, degrees: Int }

pub fn Puzzle.is_turned(self) -> Bool { @degrees != 0 }
pub fn Puzzle.is_angle_known(self) -> Bool { not @is_turned() or @field.gives_angle_away() }

// Even the hardest morning takes a few hundred tries at most.
const most_tries = 20_000

// Each snowfall gives a morning new trails, and gives everyone the same ones.
pub fn Morning.puzzle(self, snowfall: Int) -> Puzzle {
  // There's always a field to play, however the search goes.
  claim never panics
  claim terminates
  claim is_fresh(result.field, self)

  // The keyboard is straight for five mornings, and then turned.
  claim if Int(self) < 5 { result.degrees == 0 } else { 15 <= result.degrees.abs() <= 180 }

  stock.puzzle(self, snowfall, most_tries)
}

// The snowfall that fresh snow brings: the next whose field has none of this one's words. The
// others are passed over and not changed, since a save may be on any of them.
pub fn Morning.snowfall_after(self, last: u32) -> u32 {
  claim never panics
  claim terminates
  claim result != last
  claim every fresh in @puzzle(result).field.tracks {
    every covered in @puzzle(last).field.tracks { fresh.trail.word != covered.trail.word }
  }

  words = @words_in(last)
  var next = last +% 1
  while share_any(@words_in(next), words) {
    decreases variety.way_out(self, words) -% next

    next = next +% 1
  }

  next
}

fn Morning.words_in(self, snowfall: u32) -> List<Letters> {
  @puzzle(snowfall).field.tracks.map(track => track.trail.word)
}

fn share_any(words: [Letters], others: [Letters]) -> Bool { words.any(word => others.has(word)) }

// The field has all of the morning's trails, and nothing has been played in it.
spec fn is_fresh(field: Field, morning: Morning) -> Bool {
  field.tracks.size == morning.trails
    and field.swept.size == 0
    and field.misses.size == 0
    and field.hints == 0
    and every track in field.tracks { track.answer is none and track.told == 0 }
}

// The words, and the trails that need no search: the very first, and a spare set for each morning.
type Stock { words: List<Letters>, welcome: List<Trail>, spares: List<List<Trail>> }
  claim suits(@welcome, :first, @words)
  claim @spares.size == Morning.all.size
  claim every morning: Morning { suits(@spares[Int(morning)], morning, @words) }

fn suits(trails: [Trail], morning: Morning, words: [Letters]) -> Bool {
  trails.size == morning.trails and trails.all(trail => is_fair(trail, words))
}

// This is worked out as the site is built, so a panic here stops the build and not a game.
const stock = Stock.of(built_in) else panic("a morning has no fair trails")

fn Stock.of(words: List<Letters>) -> Stock? {
  // The very first trail is one that nearly everyone will think of.
  welcome: List<Trail> = [Trail.whole("snow"), Trail.whole("wind"), Trail.whole("chill")]
  var spares = List<List<Trail>>()
  for morning in Morning.all {
    var rng = random.new(Int(morning))
    spares.push((try morning.search(words, edit rng, most_tries)).tracks.map(track => track.trail))
  }

  if not suits(welcome, :first, words) { return none }
  if not Morning.all.all(morning => suits(spares[Int(morning)], morning, words)) { return none }
  Stock { words, welcome, spares }
}

fn Stock.puzzle(self, morning: Morning, snowfall: Int, tries: Int) -> Puzzle {
  claim is_fresh(result.field, morning)

  if morning == :first and snowfall == 0 {
    return Puzzle { field: @field_of(@welcome), degrees: 0 }
  }

  var rng = random.stream(snowfall, Int(morning))
  degrees =
    rng.between(morning.least_turn, morning.most_turn) * (if rng.chance(0.5) { 1 } else { -1 })
  Puzzle {
    field: morning.search(@words, edit rng, tries) else @field_of(@spares[Int(morning)]),
    degrees,
  }
}

fn Stock.field_of(self, trails: [Trail]) -> Field {
  Field.of(trails, @words) else panic("the trails were checked")
}

fn Morning.search(self, known: List<Letters>, edit rng: random.Rng, tries: Int) -> Field? {
  claim if result is some(field) { is_fresh(field, self) }

  words = @theme.words().filter(word => @shortest <= word.size <= @longest)
  if words.size < @trails { return none }
  for _ in 0..tries {
    trails = @cut(rng.sample(words, Size(@trails)), edit rng) else continue
    if help_each_other(trails) and Field.of(trails, known) is some(field) { return field }
  }

  none
}

// Fewer prints than this would hardly have a shape.
const fewest_prints = 3

// Interrupts the last few words about halfway. Returns none if one of them is too short for that.
fn Morning.cut(self, words: [Letters], edit rng: random.Rng) -> List<Trail>? {
  claim if result is some(trails) { trails.size == words.size }

  var trails = List<Trail>()
  for at, word in words {
    missing = if at < @trails - @flights { 0 } else { rng.between(2, word.size / 2) }
    trail = Trail { word, landed: word.size - missing }
    if trail.prints().size < fewest_prints { return none }
    trails.push(trail)
  }

  trails
}

// Whether each trail has a print that another word would uncover, and one that none would.
fn help_each_other(trails: [Trail]) -> Bool {
  trails.all(trail => {
    others = trails.filter(other => other != trail).flat_map(other => other.word.bytes)
    shared = trail.visible().bytes.count(letter => others.has(letter))
    0 < shared < trail.landed
  })
}
