fn expect_as_planned(morning: Morning, puzzle: Puzzle) {
  trails = puzzle.field.tracks.map(track => track.trail)
  expect Set.of(trails.map(trail => trail.word)).size == morning.trails
  expect trails.count(trail => trail.missing() > 0) == morning.flights
  expect morning.least_turn <= puzzle.degrees.abs() <= morning.most_turn
  expect help_each_other(trails)
  for trail in trails {
    expect morning.theme.words().has(trail.word)
    expect morning.shortest <= trail.word.size <= morning.longest
    expect trail.prints().size >= 3
  }
}

test "the first snowfalls of every morning are as planned" {
  morning = each(Morning.all)
  for snowfall in 0..20 { expect_as_planned(morning, morning.puzzle(snowfall)) }
}

test "any snowfall is as planned, and can be solved" (morning: Morning, snowfall: Int) {
  puzzle = morning.puzzle(snowfall)
  expect_as_planned(morning, puzzle)
  var field = copy puzzle.field
  for at, track in puzzle.field.tracks { expect field.guess(at, track.trail.word) == :accepted }
  expect field.is_solved()
}

test "the keyboard is straight for five mornings, and then turned" {
  expect Morning.all.map(morning => morning.puzzle(0).degrees != 0)
    == [false, false, false, false, false, true, true, true, true, true, true, true]
}

test "fresh snow brings other trails" {
  expect Morning.third.puzzle(0).field.tracks != Morning.third.puzzle(1).field.tracks
}

test "trails that share no key, or one that the others give away, aren't used together" {
  expect help_each_other([Trail.whole("snow"), Trail.whole("wind")])
  expect not help_each_other([Trail.whole("snow"), Trail.whole("hail")])
  expect not help_each_other([Trail.whole("snow"), Trail.whole("snowman")])
}
