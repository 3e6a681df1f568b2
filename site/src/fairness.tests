import ./words { built_in }

test "a trail that only its own word fits is fair" { expect is_fair(Trail.whole("snow"), built_in) }

test "a trail is fair if the words that fit differ only after the robin flew" {
  trail = Trail { word: "snowball", landed: 4 }
  expect fits("snowfall", trail) and is_fair(trail, built_in)
}

test "a trail is unfair if another word fits it on other keys" {
  trail = Trail { word: "trees", landed: 3 }
  expect fits("poise", trail) and not is_fair(trail, built_in)
}

test "a trail is unfair if a word that fits it would have its doubled letter cut in two" {
  expect not is_fair(Trail { word: "butter", landed: 3 }, built_in)
  expect not is_fair(Trail { word: "butler", landed: 3 }, built_in)
  expect is_fair(Trail { word: "butter", landed: 4 }, built_in)
}

test "a trail is unfair if its own word isn't built in" {
  expect not is_fair(Trail.whole("qzxjk"), built_in)
}
