import crc
import ./helpers/fields { first_fields, other_turns }

fn expect_as_planned(morning: Morning, puzzle: Puzzle) {
  trails = puzzle.field.tracks.map(track => track.trail)
  expect Set.of(trails.map(trail => trail.word)).size == morning.trails
  expect trails.count(trail => trail.missing() > 0) == morning.flights
  expect morning.least_turn <= puzzle.degrees.abs() <= morning.most_turn
  expect help_each_other(trails)
  for trail in trails {
    expect morning.theme.words().has(trail.word)
    expect morning.shortest <= trail.word.size <= morning.longest
    expect trail.prints().size >= 3
  }
}

test "the first snowfalls of every morning are as planned" {
  morning = each(Morning.all)
  for snowfall in 0..20 { expect_as_planned(morning, morning.puzzle(snowfall)) }
}

test "any snowfall is as planned, and can be solved" (morning: Morning, snowfall: Int) {
  puzzle = morning.puzzle(snowfall)
  expect_as_planned(morning, puzzle)
  var field = copy puzzle.field
  for at, track in puzzle.field.tracks { expect field.guess(at, track.trail.word) == :accepted }
  expect field.is_solved()
}

test "the keyboard is straight for five mornings, and then turned" {
  expect Morning.all.map(morning => morning.puzzle(0).degrees != 0)
    == [false, false, false, false, false, true, true, true, true, true, true, true]
}

test "fresh snow brings other trails" {
  expect Morning.third.puzzle(0).field.tracks != Morning.third.puzzle(1).field.tracks
}

test "fresh snow goes to the very next snowfall with new words, and soon finds it" (
  morning: Morning,
  last: u32,
) {
  words = morning.words_in(last)
  steps = morning.snowfall_after(last) -% last
  expect 1 <= steps <= 60
  for step in 1..=steps {
    expect morning.words_in(last +% step).any(word => words.has(word)) == (step < steps)
  }
}

test "everyone gets a morning's snowfalls in this order, and the last is followed by the first" {
  expect [u32(0), 1, 2].map(last => Morning.ninth.snowfall_after(last)) == [2, 4, 4]
  expect Morning.all.map(morning => morning.snowfall_after(u32.max_value())).min() == 0
}

test "trails that share no key, or one that the others give away, aren't used together" {
  expect help_each_other([Trail.whole("snow"), Trail.whole("wind")])
  expect not help_each_other([Trail.whole("snow"), Trail.whole("hail")])
  expect not help_each_other([Trail.whole("snow"), Trail.whole("snowman")])
}

test "a search that runs out of tries gives the morning's spare trails, at the snowfall's angle" {
  morning = each(Morning.all)
  puzzle = stock.puzzle(morning, 1, 0)
  expect_as_planned(morning, puzzle)
  expect puzzle.degrees == morning.puzzle(1).degrees
}

test "the search needs less than a twentieth of its tries, so fresh snow isn't the spare trails" {
  morning = each(Morning.all)
  for snowfall in 1..20 {
    expect stock.puzzle(morning, snowfall, most_tries / 20) == morning.puzzle(snowfall)
  }
}

fn written_out(trail: Trail) -> Text {
  if trail.missing() == 0 { trail.word } else { "{trail.visible()}-{trail.word[trail.landed..]}" }
}

// A save holds only moves, so if this fails, players will find other trails in mornings that they
// had half finished.
test "each snowfall has the trails that it had when players saved their moves" {
  known = each(first_fields + other_turns)
  puzzle = known.puzzle()
  expect puzzle.field.tracks.map(track => written_out(track.trail)).join(" ") == known.trails
  expect puzzle.degrees == known.degrees
}

test "the first hundred snowfalls of every morning keep their trails and their angles" {
  var fields = ""
  for morning in Morning.all {
    for snowfall in 0..100 {
      Puzzle { field, degrees } = morning.puzzle(snowfall)
      fields.add("{field.tracks.map(track => written_out(track.trail)).join(" ")} {degrees}\n")
    }
  }

  expect crc.crc32(0, fields) == 1_876_257_527
}

test "a morning's trail accepts just the built-in words that start on its prints" {
  field = each(Morning.all).puzzle(0).field
  for at, track in field.tracks {
    for word in built_in.filter(word => word.size == track.trail.word.size) {
      var after = copy field
      expect (after.guess(at, word) == :accepted) == word.starts_with(track.trail.visible())
    }
  }
}
