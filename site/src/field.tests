import ./words { built_in }

fn sample() -> Field {
  trails = [Trail.whole("wind"), Trail.whole("cold"), Trail { word: "snowball", landed: 4 }]
  Field.of(trails, built_in) else panic("the sample is unfair")
}

fn swept_letters(field: Field) -> Text {
  "abcdefghijklmnopqrstuvwxyz".bytes.filter(letter => field.swept.has(letter)).utf8_lossy()
}

test "a solved word sweeps its keys" {
  var field = sample()
  expect field.guess(0, "wind") == :accepted
  expect swept_letters(field) == "dinw"
  expect field.tracks.map(track => track.answer else "") == ["wind", "", ""]
}

test "another word that fits is accepted, and sweeps its own keys" {
  var field = sample()
  expect field.guess(2, "snowdrop") == :accepted
  expect swept_letters(field) == "dnoprsw"
}

test "only a built-in word of the right length that doesn't fit counts as a miss" {
  var field = sample()
  expect field.guess(0, "winds") == :wrong_length
  expect field.guess(0, "eomf") == :unknown_word
  expect field.misses.size == 0
  expect field.guess(0, "wine") == :wrong_shape
  expect field.misses.size == 1 and swept_letters(field) == ""
}

test "a word has to agree with the swept keys, in both directions" {
  var field = sample()
  _ = field.guess(0, "wind")
  expect field.guess(1, "colt") == :off_the_swept_keys(3)
  expect field.guess(1, "wolf") == :off_the_swept_keys(0)
  expect field.misses.size == 2
}

test "the field is solved when every track is, and a track can't be solved twice" {
  var field = sample()
  _ = field.guess(2, "snowfall")
  expect field.guess(2, "snowball") == :already_solved
  _ = field.guess(1, "cold")
  expect not field.is_solved()
  _ = field.guess(0, "wind")
  expect field.is_solved()
}

test "an unfair trail can't be put in a field" {
  expect Field.of([Trail.whole("wind"), Trail { word: "trees", landed: 3 }], built_in) is none
}

test "the same miss counts once" {
  var field = sample()
  for _ in 0..2 { expect field.guess(0, "wine") == :wrong_shape }
  expect field.misses.size == 1
}

test "swept keys give away the letters of prints, but not those that are missing" {
  var field = sample()
  _ = field.guess(1, "cold")
  expect field.known_letters(field.tracks[2]) == [none, none, 'o', none, none, none, none, none]
}

test "hints brush the keys under a trail's prints in order, and then tell its missing letters" {
  var field = sample()
  _ = field.guess(0, "wind")
  var hints = List<Hint>()
  while field.next_hint(field.tracks[2]) is some(hint) {
    hints.push(hint)
    field.take_hint(2)
  }

  expect hints == [:brush('s'), :brush('o'), :tell('b'), :tell('a'), :tell('l'), :tell('l')]
  expect swept_letters(field) == "dinosw"
  field.take_hint(2)
  expect field.hints == 6
}

test "a told letter doesn't rule out another word that fits" {
  var field = sample()
  for _ in 0..5 { field.take_hint(2) }
  expect field.guess(2, "snowfall") == :accepted
}

test "a solved track has no hint" {
  var field = sample()
  _ = field.guess(0, "wind")
  field.take_hint(0)
  expect field.hints == 0
}
