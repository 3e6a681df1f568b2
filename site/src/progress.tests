import ./field { can_be_finished }

const solution: List<Move> = [:guess(0, "snow"), :guess(1, "wind"), :guess(2, "chill")]

fn after(moves: [Move]) -> Progress {
  var progress = Progress {}
  for move in moves { progress.record(:first, move) }
  progress
}

test "a miss and a hint each cost one star, and an unfinished morning has none" {
  miss: List<Move> = [:guess(0, "snob")]
  hints: List<Move> = [:hint(0), :hint(1)]
  expect after(solution).total_stars() == 3
  expect after(miss + solution).total_stars() == 2
  expect after(hints + solution).total_stars() == 2
  expect after(miss + hints + solution).total_stars() == 1
  expect after(solution[..2]).total_stars() == 0
}

test "fresh snow covers the moves, and keeps the stars" {
  var progress = after(solution)
  progress.let_it_snow(:first)
  progress.record(:first, :hint(0))
  expect progress.diary(:first) == Diary { snowfall: 1, moves: [:hint(0)], best: 3 }
}

test "any saved moves can be replayed, and leave a field that can be solved" (moves: List<Move>) {
  expect can_be_finished(replay(Morning.twelfth.puzzle(0), moves).field)
  expect replay(Morning.first.puzzle(0), moves + solution).field.is_solved()
}

test "stars after fresh snow are earned on the new trails, and not on the old" {
  var progress = Progress()
  progress.let_it_snow(:first)
  for move in solution { progress.record(:first, move) }
  expect progress.total_stars() == 0
  progress.let_it_snow(:first)
  for at, track in Morning.first.puzzle(progress.diary(:first).snowfall).field.tracks {
    progress.record(:first, :guess(at, track.trail.word))
  }

  expect progress.total_stars() == 3
}

fn words_on(progress: Progress, morning: Morning) -> List<Letters> {
  morning.puzzle(progress.diary(morning).snowfall).field.tracks.map(track => track.trail.word)
}

test "from any save, fresh snow brings new words, and the same ones whatever was played" (
  morning: Morning,
  diary: Diary,
) {
  var progress = Progress { diaries: Map.of([morning], it => (it, diary)) }
  var newcomer = Progress {
    diaries: Map.of([morning], it => (it, Diary { snowfall: diary.snowfall })),
  }

  for _ in 0..3 {
    before = words_on(progress, morning)
    progress.let_it_snow(morning)
    newcomer.let_it_snow(morning)
    expect words_on(progress, morning).filter(word => before.has(word)) == []
    expect words_on(progress, morning) == words_on(newcomer, morning)
  }
}

// Moves that mean something in any field, which random words and numbers seldom do.
type Play = ask_for_hint | give_own_word | give_theme_word(u8)
type Place = Int where 0 <= it <= 4

test "a field comes back from its save just as it was played, and its stars are counted" (
  morning: Morning,
  plays: List<(Place, Play)>,
) {
  set_time_limit(120s)
  fresh = morning.puzzle(0)
  var field = copy fresh.field, progress = Progress()
  ending = List.filled_by(5, at => (Place(at), Play.give_own_word))
  for (place, play) in plays + ending {
    at = place % field.tracks.size
    own = copy field.tracks[at].trail.word
    alike = morning.theme.words().filter(word => word.size == own.size)
    if play == :ask_for_hint {
      field.take_hint(at)
      progress.record(morning, :hint(at))
    } else {
      word = if play is :give_theme_word(pick) { alike[Int(pick) % alike.size] } else { own }
      _ = field.guess(at, word)
      progress.record(morning, :guess(at, word))
    }

    progress = json.try_decode<Progress>(json.encode(progress)) else panic("it can't be read")
    expect replay(fresh, progress.diary(morning).moves).field == field
    expect progress.diary(morning).best == stars(field)
  }
}
