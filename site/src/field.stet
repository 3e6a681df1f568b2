// One morning's field: its trails, the words found so far, and the keys that they've swept.
import ./fairness { is_fair, stands_on }
import ./keyboard { Letter, Letters, Spot, key_of }
import ./rings { no_ring_is_broken_just_when_all_are_on_prints, rings_for }
import ./shape { fits }
import ./trail { Trail }

// A trail, the word that was accepted for it, and how many missing letters hints have given away.
pub data Track { trail: Trail, answer: Letters? = none, told: Int = 0 } where told >= 0

// Where the robin took flight, if it did and the word is still to be found.
pub fn Track.open_end(self) -> Spot? {
  if @answer is not none or @trail.missing() == 0 { return none }
  key_of(@trail.word[@trail.landed - 1])
}

// The trail that the picture has. Once it's solved, that's the whole of the word that was accepted.
pub fn Track.shown(self) -> Trail {
  if @answer is some(word) { Trail.whole(word) } else { @trail }
}

// A hint brushes the snow off one key. When every print is on a clear key, it tells a missing
// letter.
pub type Hint = brush(Letter) | tell(Letter)

pub type Verdict =
  | accepted
  | already_solved
  | wrong_length
  | unknown_word
  | off_the_swept_keys(position: Int)
  | wrong_shape

pub type Field {
  built_in: Frozen<List<Letters>>,
  pub readonly tracks: List<Track>,
  pub readonly swept: Set<Letter> = Set(),
  // The words that didn't fit, each with its track's index. Trying one again costs nothing more.
  pub readonly misses: Set<(Int, Letters)> = Set(),
  pub readonly hints: Int = 0,
}
  claim every track in @tracks { is_fair(track.trail, @built_in) }
  // Whichever word was accepted, each print lies on the key for its letter, and its keys are clear.
  claim every track in @tracks {
    if track.answer is some(word) {
      stands_on(word, track.trail) and every letter in word.bytes { @swept.has(letter) }
    }
  }
  // No move changes a trail or the word list, takes back an answer, or covers a key again.
  claim every method { only_goes_forward(old self, self) }

spec fn only_goes_forward(before: Field, after: Field) -> Bool {
  after.built_in == before.built_in
    and after.tracks.size == before.tracks.size
    and every letter in before.swept { after.swept.has(letter) }
    and every at, track in before.tracks {
      after.tracks[at].trail == track.trail
        and (track.answer is none or after.tracks[at].answer == track.answer)
    }
}

// Returns none if a trail isn't fair.
pub fn Field.of(trails: [Trail], built_in: List<Letters>) -> Field? {
  claim (result is none) == trails.any(trail => not is_fair(trail, built_in))
  claim if result is some(field) {
    field.built_in == Frozen.of(built_in)
      and field.swept.size == 0
      and field.misses.size == 0
      and field.hints == 0
      and field.tracks == trails.map(trail => Track { trail })
  }

  if not trails.all(trail => is_fair(trail, built_in)) { return none }
  Field { built_in: Frozen.of(built_in), tracks: trails.map(trail => Track { trail }) }
}

pub fn Field.is_solved(self) -> Bool { @tracks.all(track => track.answer is not none) }

// One uncovered key is enough to show which way up the keyboard is.
pub fn Field.gives_angle_away(self) -> Bool { @swept.size > 0 }

pub fn Field.swept_spots(self) -> List<Spot> {
  claim every letter: Letter { result.has(key_of(letter)) == @swept.has(letter) }

  var spots = List<Spot>()
  for letter in @swept { spots.push(key_of(letter)) }
  spots
}

// A print that's on a swept key has to be that key's letter, and a letter whose key is swept can't
// be given to a print that's elsewhere. Returns the first position at which `word` breaks that.
fn Field.first_clash(self, trail: Trail, word: Letters) -> Int? {
  for at in 0..trail.landed {
    (guessed, real) = (word[at], trail.word[at])
    if guessed != real and (@swept.has(guessed) or @swept.has(real)) { return at }
  }

  none
}

spec fn Field.agrees_with_swept_keys(self, trail: Trail, word: Letters) -> Bool {
  word.size >= trail.landed and every at in 0..trail.landed {
    every letter in @swept {
      (key_of(letter) == key_of(trail.word[at])) == (letter == word[at])
    }
  }
}

fn Field.judge(self, track: Track, word: Letters) -> Verdict {
  // Any built-in word that fits the visible trail and the uncovered keys is accepted, and no other.
  claim (result == :accepted)
    == (track.answer is none
      and @built_in.has(word)
      and fits(word, track.trail)
      and @agrees_with_swept_keys(track.trail, word))

  if track.answer is not none { return :already_solved }
  if word.size != track.trail.word.size { return :wrong_length }
  if not @built_in.has(word) { return :unknown_word }
  if @first_clash(track.trail, word) is some(position) { return :off_the_swept_keys(position) }
  if not fits(word, track.trail) { return :wrong_shape }
  :accepted
}

// A miss can always be seen coming, and the right word never looks like one.
pub proof fn the_rings_foretell_the_verdict(
  field: Field,
  at: Int,
  word: Letters,
  is_angle_known: Bool,
) {
  require 0 <= at < field.tracks.size

  spec track = field.tracks[at]

  require track.answer is none and field.built_in.has(word) and word.size == track.trail.word.size

  claim (field.judge(track, word) == :accepted)
    == every ring in rings_for(word, track.trail, is_angle_known) { not ring.is_broken }

  no_ring_is_broken_just_when_all_are_on_prints(word, track.trail, is_angle_known)
  if every position in 0..track.trail.landed {
    shape.is_on_print(word, track.trail, position, is_angle_known)
  } {
    shape.a_word_that_is_on_every_print_fits(word, track.trail, is_angle_known)
  }

  // The trail is fair, so a word that fits has the very letters that left the prints.
  if fits(word, track.trail) {
    prove stands_on(word, track.trail)
    prove every position in 0..track.trail.landed {
      shape.is_on_print(word, track.trail, position, is_angle_known)
    } by {
      shape.the_robins_letters_are_on_their_prints(word, track.trail, position, is_angle_known)
    }
  }
}

fn sweep(edit swept: Set<Letter>, word: Letters) {
  claim every letter: Letter {
    swept.has(letter) == ((old swept).has(letter) or word.bytes.has(letter))
  }

  for letter in word.bytes { swept.add(letter) }
}

// Gives `word` as the answer to the track at this index.
pub fn Field.guess(edit self, at: Int, word: Letters) -> Verdict {
  require 0 <= at < @tracks.size
  spec before = old self
  spec track = before.tracks[at]
  claim result == before.judge(track, word)

  // An accepted word solves this track alone, and sweeps its own keys and no others.
  claim @tracks.size == before.tracks.size
  claim every other in 0..@tracks.size { other == at or @tracks[other] == before.tracks[other] }
  claim if result == :accepted {
    @tracks[at] == Track { ..track, answer: word } and every letter: Letter {
      @swept.has(letter) == (before.swept.has(letter) or word.bytes.has(letter))
    }
  } else {
    identical(self, Field { ..before, misses: @misses })
  }

  // Nothing that the player has done can spoil a word that fits, or make a morning impossible.
  claim if track.answer is none and before.built_in.has(word) and fits(word, track.trail) {
    result == :accepted
  }

  claim if track.answer is none and word == track.trail.word { result == :accepted }

  // A miss is a built-in word of the right length that's turned down, and no miss is forgotten.
  spec is_miss = track.answer is none
    and result != :accepted
    and word.size == track.trail.word.size
    and before.built_in.has(word)
  claim every miss: (Int, Letters) {
    @misses.has(miss) == (before.misses.has(miss) or (is_miss and miss == (at, word)))
  }

  claim @hints == before.hints

  verdict = @judge(@tracks[at], word)
  match verdict {
    :accepted => {
      sweep(edit @swept, word)
      @tracks[at].answer = word
    }
    :off_the_swept_keys(_) | :wrong_shape => _ = @misses.add((at, word))
    :already_solved | :wrong_length | :unknown_word => {}
  }

  verdict
}

// Whatever has been played in a field, giving each trail the robin's own word finishes it.
pub fn can_be_finished(take field: Field) -> Bool {
  claim never panics
  claim terminates
  claim result

  count = field.tracks.size
  for at in 0..count { _ = field.guess(at, copy field.tracks[at].trail.word) }

  field.is_solved()
}

spec fn Field.has_uncovered(self, track: Track, at: Int) -> Bool {
  if at >= track.trail.landed { return at < track.trail.landed + track.told }
  any letter in @swept { key_of(letter) == key_of(track.trail.word[at]) }
}

// The letter of each position, for as much of a track as the player has uncovered.
pub fn Field.known_letters(self, track: Track) -> List<Letter?> {
  // A letter is shown once its print's key is swept, or a hint has told it, and never before.
  claim if track.answer is none {
    result.size == track.trail.word.size and every at, letter in track.trail.word.bytes {
      result[at] == if @has_uncovered(track, at) { some(Letter(letter)) } else { none }
    }
  }

  if track.answer is some(word) { return word.bytes.map(letter => some(Letter(letter))) }

  var known = List<Letter?>()
  for at, letter in track.trail.word.bytes {
    landed = track.trail.landed
    is_known = if at < landed { @swept.has(letter) } else { at - landed < track.told }
    known.push(if is_known { Letter(letter) } else { none })
  }

  known
}

// The hint for a track's first unknown letter.
pub fn Field.next_hint(self, track: Track) -> Hint? {
  at = try @known_letters(track).find(none)
  letter = Letter(track.trail.word[at])
  if at < track.trail.landed { :brush(letter) } else { :tell(letter) }
}

pub fn Field.take_hint(edit self, at: Int) {
  require 0 <= at < @tracks.size

  // A hint never uncovers a key that has none of this track's prints on it.
  claim every letter in @swept {
    (old @swept).has(letter) or (old @tracks)[at].trail.visible().bytes.has(letter)
  }

  // A hint is counted just when it uncovers something, and it never solves a trail or is a miss.
  claim if not identical(self, old self) {
    @hints == old @hints + 1
      and (@swept.size == old @swept.size + 1 or @tracks[at].told == (old @tracks)[at].told + 1)
  }

  claim identical(@misses, old @misses)
  claim every index, other in old @tracks { @tracks[index].answer == other.answer }

  // There's a hint to be had for as long as one of an unsolved trail's letters is unknown.
  spec track = (old @tracks)[at]
  claim (@hints > old @hints)
    == (track.answer is none and any position in 0..track.trail.word.size {
      not (old self).has_uncovered(track, position)
    })

  // The player never pays for a hint that shows none of this trail's letters.
  claim if @hints > old @hints {
    any position in 0..track.trail.word.size {
      @has_uncovered(@tracks[at], position) and not (old self).has_uncovered(track, position)
    }
  }

  hint = @next_hint(@tracks[at]) else return
  match hint {
    :brush(letter) => @swept.add(letter)
    :tell(_) => @tracks[at].told += 1
  }

  @hints += 1
}

// The first unsolved track after this one, going round to the start.
pub fn Field.next_unsolved(self, after: Int) -> Int? {
  for step in 1..=@tracks.size {
    at = (after + step).floor_mod(@tracks.size)
    if @tracks[at].answer is none { return at }
  }

  none
}
