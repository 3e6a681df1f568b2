// What's kept between visits. A field isn't saved, but is made again from the player's moves, so
// nothing in storage can give it a state that the rules wouldn't.
import json { Json }
import ./field { Field, Track }
import ./keyboard { Letters }
import ./mornings { Morning, Puzzle }

pub type Move = guess(track: Int, word: Letters) | hint(track: Int)
pub Move is Json

pub const most_stars = 3
pub type Stars = Int where 0 <= it <= most_stars

// One morning's moves since its latest snowfall, and its best result in any.
pub data Diary { snowfall: u32 = 0, moves: List<Move> = [], best: Stars = 0 }
pub Diary is Json

// The diaries are private, so that the page can change them only through the methods here.
pub type Progress {
  pub readonly last_morning: Morning = :first,
  diaries: Map<Morning, Diary> = Map(),
}
  // Playing a morning again never costs a star, nor does any method that's added later.
  claim every method {
    every morning: Morning { @diary(morning).best >= (old self).diary(morning).best }
  }

pub Progress is Json

pub fn Progress.new() -> Progress { Progress {} }

// A solved field earns a star, another for no misses, and another for no hints.
pub fn stars(field: Field) -> Stars {
  claim (result > 0) == every track in field.tracks { track.answer is not none }
  claim (result == most_stars) == (result > 0 and field.misses.size == 0 and field.hints == 0)
  claim (result == 1) == (result > 0 and field.misses.size > 0 and field.hints != 0)

  if not field.is_solved() { return 0 }
  1 + (if field.misses.size == 0 { 1 } else { 0 }) + (if field.hints == 0 { 1 } else { 0 })
}

spec fn has_the_trails_of(field: Field, other: Field) -> Bool {
  field.tracks.size == other.tracks.size
    and every at, track in other.tracks { field.tracks[at].trail == track.trail }
}

// The field of a player who made these moves one at a time, and never left the page.
spec fn as_played(start: Field, moves: [Move]) -> Field {
  latest = moves.last() else return start
  after_one(as_played(start, moves[..moves.size - 1]), latest)
}

// Only the claims use this, so that a slip in `replay` can't change them too.
fn after_one(take field: Field, move: Move) -> Field {
  if move is :guess(at, word) and field.tracks.get(at) is not none { _ = field.guess(at, word) }
  if move is :hint(at) and field.tracks.get(at) is not none { field.take_hint(at) }
  field
}

pub fn replay(take puzzle: Puzzle, moves: [Move]) -> Puzzle {
  // Every move counts, once and in its turn, on whichever trail it was made.
  claim identical(result.field, as_played((old puzzle).field, moves))

  // Nobody has to read a trail twice. One that was given the robin's word is still solved.
  claim every at, track in (old puzzle).field.tracks {
    not moves.has(:guess(at, track.trail.word)) or result.field.tracks[at].answer is not none
  }

  // No saved moves, however they were edited, change the trails or the keyboard's angle.
  claim result.degrees == (old puzzle).degrees
    and has_the_trails_of(result.field, (old puzzle).field)

  count = puzzle.field.tracks.size
  for move in moves {
    match move {
      :guess(at, word) if 0 <= at < count => _ = puzzle.field.guess(at, word)
      :hint(at) if 0 <= at < count => puzzle.field.take_hint(at)
      // Only storage that was edited by hand names a track that isn't there.
      else => {}
    }
  }

  puzzle
}

pub fn Progress.diary(self, morning: Morning) -> Diary { @diaries.get(morning) else Diary {} }

pub fn Progress.total_stars(self) -> Int { Morning.all.sum(morning => Int(@diary(morning).best)) }

pub fn Progress.open(edit self, morning: Morning) {
  // Going to another morning loses none of the player's moves.
  claim every any_morning: Morning { @diary(any_morning) == (old self).diary(any_morning) }

  @last_morning = morning
}

pub fn Progress.record(edit self, morning: Morning, move: Move) {
  // The move is added to this morning's, and no other morning changes.
  spec before = (old self).diary(morning)
  claim @diary(morning).moves == before.moves + [move]
    and @diary(morning).snowfall == before.snowfall
  claim every other: Morning { other == morning or @diary(other) == (old self).diary(other) }

  // Its best rises to the stars that its moves have earned, and no higher.
  claim @diary(morning).best
    == max(before.best, stars(replay(morning.puzzle(before.snowfall), @diary(morning).moves).field))

  edit diary = @diaries.get_or_insert(morning, Diary {})
  diary.moves.push(move)
  diary.best = max(diary.best, stars(replay(morning.puzzle(diary.snowfall), diary.moves).field))
}

spec fn Progress.tracks_on(self, morning: Morning) -> List<Track> {
  morning.puzzle(@diary(morning).snowfall).field.tracks
}

pub fn Progress.let_it_snow(edit self, morning: Morning) {
  // The robin writes none of the words that it wrote in the field before.
  claim every fresh in @tracks_on(morning) {
    every covered in (old self).tracks_on(morning) { fresh.trail.word != covered.trail.word }
  }

  claim every any_morning: Morning {
    @diary(any_morning).best == (old self).diary(any_morning).best
  }

  // The new trails start with no moves, and no other morning changes.
  claim @diary(morning).moves.is_empty()
  claim @diary(morning).snowfall != (old self).diary(morning).snowfall
  claim every other: Morning { other == morning or @diary(other) == (old self).diary(other) }

  diary = @diary(morning)
  @diaries[morning] = Diary { snowfall: morning.snowfall_after(diary.snowfall), best: diary.best }
}
