import test_tabs { TestColor }
import ../helpers { answer, first_snowfalls, letters_of, other_turns }

with test_tabs

// Another trail's faint wing marks may tint it.
fn is_tan(color: TestColor) -> Bool { color.a == 255 and 185 < color.r < 210 and color.b < 160 }

test "at any turn, a solved word uncovers just its own keys, and they lie at the keyboard's angle" {
  set_time_limit(120s)
  day = each(first_snowfalls[8..] + other_turns)
  picture = day.open()
  word = day.landed()[0]
  picture.tab.set_reduced_motion(true)
  answer(picture.tab, word)
  picture.choose(1)
  expect picture.swept_keys() == letters_of(word)

  // A key's cap has a darker lip on the side that's nearest the space bar. Arrows and tags may
  // cover parts of it.
  for letter in word.bytes {
    lip = [-0.3, -0.15, 0.0, 0.15, 0.3].map(right => picture.color_on_key(letter, right, 0.385))
    expect lip.any(is_tan)
  }
}
