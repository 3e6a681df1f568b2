import ./keyboard { Letter }

test "a word fits wherever it is slid to" {
  expect fits("tree", Trail.whole("tree"))
  expect fits("hgff", Trail.whole("tree"))
  expect fits("dmpe", Trail.whole("snow"))
}

test "the rows are staggered unevenly, so sliding down a row changes a hop between rows" {
  expect not fits("adzc", Trail.whole("qead"))
}

test "a word fits if it is turned, but not if it is mirrored" {
  expect fits("ertt", Trail.whole("tree"))
  expect fits("dsw", Trail.whole("wed"))
  expect not fits("dsz", Trail.whole("sdc"))
}

test "a deep print needs a doubled letter in that place" {
  expect not fits("trre", Trail.whole("tree"))
  expect not fits("trew", Trail.whole("tree"))
}

test "an interrupted trail takes any ending of the right length" {
  trail = Trail { word: "snowball", landed: 4 }
  expect fits("snowfall", trail)
  expect not fits("snowman", trail) and not fits("snowflake", trail)
  expect not fits("football", trail)
}

// Lays one trail over the other as a person would, by pinning the first prints together and
// turning until the first hops point the same way.
fn can_be_laid_over(a: [Letter], b: [Letter]) -> Bool {
  turn = first_heading(b) - first_heading(a)
  for at in 0..a.size {
    (x, y) = offset(a, at)
    (goal_x, goal_y) = offset(b, at)
    gap = (x * turn.cos() - y * turn.sin() - goal_x).hypot(x * turn.sin() + y * turn.cos() - goal_y)
    if gap > 0.000001 { return false }
  }

  true
}

fn offset(letters: [Letter], at: Int) -> (F64, F64) {
  (start, spot) = (key_of(letters[0]), key_of(letters[at]))
  (F64(spot.x - start.x), F64(spot.y - start.y))
}

fn first_heading(letters: [Letter]) -> F64 {
  (x, y) = offset(letters, letters.find_where(letter => letter != letters[0]) else 0)
  y.atan2(x)
}

test "fitting agrees with laying one trail over the other" {
  word: Letters = each("wed", "fox", "all", "ere", "saw")
  for a in 0..26 {
    for b in 0..26 {
      for c in 0..26 {
        letters = [a, b, c].map(n => Letter('a' + u8(n)))
        guess: Letters = letters.map(letter => "{Char(letter)}").join("")
        expect fits(guess, Trail.whole(word))
          == can_be_laid_over(letters, word.bytes.map(byte => Letter(byte)))
      }
    }
  }
}
