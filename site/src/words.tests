import ./themes { Theme }

test "no listed word is lost to a stray character, and none is listed twice" {
  expect built_in.size == listed.words().list().size
  expect Set.of(built_in).size == built_in.size
}

test "a word has four to eight letters, and none of them three times running" {
  for word in built_in {
    expect 4 <= word.size <= 8
    for at in 2..word.size { expect word[at] != word[at - 1] or word[at] != word[at - 2] }
  }
}

test "the robin writes only built-in words" {
  words = Set.of(built_in)
  for theme in Theme.all {
    expect theme.words().size >= 40
    expect theme.words().filter(word => not words.has(word)) == []
  }
}
