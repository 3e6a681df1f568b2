// What's kept between visits. A field isn't saved, but is made again from the player's moves, so
// nothing in storage can give it a state that the rules wouldn't.
import json { Json }
import ./field { Field }
import ./keyboard { Letters }
import ./mornings { Morning, Puzzle }

pub type Move = guess(track: Int, word: Letters) | hint(track: Int)
pub Move is Json

pub const most_stars = 3
pub type Stars = Int where 0 <= it <= most_stars

// One morning's moves since its latest snowfall, and its best result in any.
pub data Diary { snowfall: u32 = 0, moves: List<Move> = [], best: Stars = 0 }
pub Diary is Json

pub data Progress { last_morning: Morning = :first, diaries: Map<Morning, Diary> = Map() }
pub Progress is Json

// A solved field earns a star, another for no misses, and another for no hints.
pub fn stars(field: Field) -> Stars {
  if not field.is_solved() { return 0 }
  1 + (if field.misses.size == 0 { 1 } else { 0 }) + (if field.hints == 0 { 1 } else { 0 })
}

pub fn replay(take puzzle: Puzzle, moves: [Move]) -> Puzzle {
  count = puzzle.field.tracks.size
  for move in moves {
    match move {
      :guess(at, word) if 0 <= at < count => _ = puzzle.field.guess(at, word)
      :hint(at) if 0 <= at < count => puzzle.field.take_hint(at)
      // Only storage that was edited by hand names a track that isn't there.
      else => {}
    }
  }

  puzzle
}

pub fn Progress.diary(self, morning: Morning) -> Diary { @diaries.get(morning) else Diary {} }

pub fn Progress.total_stars(self) -> Int { Morning.all.sum(morning => Int(@diary(morning).best)) }

pub fn Progress.record(edit self, morning: Morning, move: Move) {
  // Playing a morning again never costs a star.
  claim every any_morning: Morning {
    @diary(any_morning).best >= (old self).diary(any_morning).best
  }

  edit diary = @diaries.get_or_insert(morning, Diary {})
  diary.moves.push(move)
  diary.best = max(diary.best, stars(replay(morning.puzzle(diary.snowfall), diary.moves).field))
}

pub fn Progress.let_it_snow(edit self, morning: Morning) {
  claim every any_morning: Morning {
    @diary(any_morning).best == (old self).diary(any_morning).best
  }

  diary = @diary(morning)
  @diaries[morning] = Diary { snowfall: diary.snowfall +% 1, best: diary.best }
}
