import test_tabs { wait }
import ./helpers { Picture, answer, choose_trail, open_game }

with test_tabs

test "each print is drawn over the key for its letter, and the chosen trail's stand out" {
  picture = Picture { tab: open_game(), letters: "snowwindchill" }
  expect picture.shallow_prints() == "nosw"
  expect picture.deep_prints() == ""
  expect picture.faint_prints() == "cdhil"
  expect picture.color('e').a == 0 and picture.color('m').a == 0
}

test "the prints follow the canvas when the window changes size" {
  picture = Picture { tab: open_game(), letters: "snowwindchill" }
  picture.tab.resize(500, 800)
  wait(2s)
  expect picture.shallow_prints() == "nosw"
}

test "a doubled letter's print is drawn deeper" {
  picture = Picture { tab: open_game(), letters: "snowwindchill" }
  choose_trail(picture.tab, 3)
  wait(400ms)
  expect picture.shallow_prints() == "chi"
  expect picture.deep_prints() == "l"
}

test "a solved word's keys appear under its prints, and the next trail's prints lie on them" {
  picture = Picture { tab: open_game(), letters: "snowwindchill" }
  expect picture.swept_keys() == ""
  answer(picture.tab, "snow")
  wait(4s)
  expect picture.swept_keys() == "nosw"
  expect picture.shallow_prints() == "dinw"
}
