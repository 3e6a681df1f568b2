import test_tabs { css, wait }
import ./helpers/colors { cream, inks, is_ink, white }
import ./helpers/fields { KnownField, known_field }
import ./helpers/page { answer, choose_trail, chosen_trail, open_morning, slots, type_letters }
import ./helpers/picture { Picture }
import ./helpers/pixels {
  color_at, deep_prints, faint_prints, letters_where, shallow_prints, swept_keys,
}
import ./helpers/windows { tight_windows }

with test_tabs

test "each print is drawn over the key for its letter, and the chosen trail's stand out" {
  picture = known_field("first").open()
  expect shallow_prints(picture) == "nosw"
  expect deep_prints(picture) == ""
  expect faint_prints(picture) == "cdhil"
  expect color_at(picture, 'e').a == 0 and color_at(picture, 'm').a == 0
}

test "the prints follow the canvas when the window changes size" {
  picture = known_field("first").open()
  picture.tab.resize(500, 800)
  wait(3s)
  expect shallow_prints(picture) == "nosw"
}

test "a doubled letter's print is drawn deeper" {
  picture = known_field("first").open()
  choose_trail(picture.tab, 3)
  wait(400ms)
  expect shallow_prints(picture) == "chi"
  expect deep_prints(picture) == "l"
}

test "a solved word's keys appear under its prints, and the next trail's prints lie on them" {
  picture = known_field("first").open()
  expect swept_keys(picture) == ""
  answer(picture.tab, "snow")
  wait(4s)
  expect swept_keys(picture) == "nosw"
  expect shallow_prints(picture) == "dinw"
}

test "typed letters are sketched from the first print, and ring the prints that they land on" {
  picture = known_field("first").open()
  type_letters(picture.tab, "sni")
  wait(400ms)
  expect letters_where(picture, -0.38, 0.0, is_ink) == "ins"
  expect picture.tab.count(css(".typed-hops line")) == 2

  // D, M and P are each one key to the right of S, N and O.
  for _ in 0..3 { picture.tab.press("backspace") }
  type_letters(picture.tab, "dmp")
  wait(400ms)
  expect letters_where(picture, -0.38, 0.0, is_ink) == "nos"
}

test "on a turned morning the prints and the swept keys are turned together" {
  picture = known_field("sixth").open()
  expect shallow_prints(picture) == "aguv"
  answer(picture.tab, "guava")
  wait(4s)
  expect swept_keys(picture) == "aguv"
  expect shallow_prints(picture) == "ael" and deep_prints(picture) == "p"
}

test "the missing letters of an interrupted trail leave no prints" {
  // The trails are STOVE, LADLE, and the COOK of COOKIE.
  picture = known_field("third").open()
  choose_trail(picture.tab, 3)
  wait(400ms)
  expect shallow_prints(picture) == "ck" and deep_prints(picture) == "o"
  expect color_at(picture, 'i', dy: -0.2).a < 255
}

test "an interrupted trail has a tag for its missing letters, chosen or not, until it's solved" {
  picture = known_field("third").open()
  expect color_at(picture, 'k', dx: 0.39, dy: -0.39) == white
  choose_trail(picture.tab, 3)
  wait(400ms)

  // It makes way for the arrowhead of the hop from O to K.
  expect color_at(picture, 'k', dx: 0.5, dy: 0.01) == inks[2]
  answer(picture.tab, "cookie")
  wait(4s)
  for (dx, dy) in [(0.39, -0.39), (0.5, 0.01)] {
    expect not [white, inks[2]].has(color_at(picture, 'k', dx: dx, dy: dy))
  }
}

test "clicking a print chooses its trail, and clicking a shared one goes through them" {
  picture = known_field("first").open()
  for (letter, number) in [("l", 3), ("i", 2), ("i", 3), ("e", 3), ("s", 1)] {
    picture.click(letter[0])
    expect chosen_trail(picture.tab) == number
  }

  picture.click('d')
  answer(picture.tab, "wind")
  expect slots(picture.tab) == "__I__"
}

test "a screen reader is given the chosen trail's hops" {
  tab = open_morning("third")
  choose_trail(tab, 3)
  expect tab.name_of(css("#marks"))
    == "Tracks in the snow. Hop 5.25 right, 2 up. A deep print. Hop 0.75 left, 1 down. Then 2 letters are missing."
}

test "a screen reader is given a turned trail's hops as they look, which keeps the angle a secret" {
  // From G to U is 1.75 right and 1 up, before the turn of 32°.
  expect open_morning("sixth")
    .name_of(css("#marks"))
    .starts_with("Tracks in the snow. Hop 2.01 right, 0.08 down.")
}

test "a screen reader isn't told that a solved trail's letters are missing" {
  tab = open_morning("fourth")
  choose_trail(tab, 4)
  answer(tab, "spark")
  choose_trail(tab, 4)
  expect tab.name_of(css("#marks"))
    == "Tracks in the snow. Hop 7.75 right, 1 up. Hop 8.75 left, 1 down. Hop 2.75 right, 1 up. Hop 4.25 right, 1 down."
}

// The text for screen readers has just the hops between these letters, as the picture shows them.
fn expect_described(picture: Picture, letters: Str, is_interrupted: Bool) {
  text = picture.tab.name_of(css("#marks"))
  expect text.ends_with("missing.") == is_interrupted
  told = text.split_text(" Hop ").list()[1..].map(hop => hop.words().list())
  landings =
    List.filled_by(letters.size - 1, at => at + 1).filter(at => letters[at] != letters[at - 1])
  expect told.size == landings.size
  for index, at in landings {
    (dx, dy) = picture.hop(letters[at - 1], letters[at])
    expect signed(told[index][0], told[index][1] == "left,").is_near(dx, 0.006)
    expect signed(told[index][2], told[index][3] == "up.").is_near(dy, 0.006)
  }
}

fn signed(number: Str, is_negative: Bool) -> F64 {
  (number.to_float() else panic("that isn't a number")) * if is_negative { -1.0 } else { 1.0 }
}

test "a screen reader is given what the picture shows, from a field's first move to its last" {
  set_time_limit(120s)
  known = each(known_field("fifth"), known_field("tenth"))
  picture = known.open()
  words = known.words()
  for at, word in words {
    expect_described(picture, known.landed()[at], known.landed()[at] != word)
    answer(picture.tab, word)
    choose_trail(picture.tab, at + 1)
    if at == words.size - 1 { break }
    expect_described(picture, word, false)
    choose_trail(picture.tab, at + 2)
  }

  // A finished field is turned upright.
  for at, word in words {
    choose_trail(picture.tab, at + 1)
    expect_described(Picture { ..picture, degrees: 0.0 }, word, false)
  }
}

test "a swept key's letter makes way for a print, and not for a letter that's missing" {
  picture = known_field("third").open()
  answer(picture.tab, "stove")
  wait(4s)

  // LADLE has a print on E, but the robin flew off before the E of COOKIE.
  corner = [-0.32, -0.29, -0.26, -0.23]
  expect corner.any(dx => is_ink(color_at(picture, 'e', dx: dx, dy: -0.26)))
  picture.choose(3)
  expect not corner.any(dx => is_ink(color_at(picture, 'e', dx: dx, dy: -0.26)))
}

test "a doubled letter is sketched with a second ring" {
  picture = known_field("first").open()
  picture.choose(3)
  type_letters(picture.tab, "chill")
  wait(400ms)
  expect letters_where(picture, 0.44, 0.0, is_ink) == "l"
}

test "with reduced motion, keys are uncovered at once" {
  picture = known_field("first").open()
  picture.tab.set_reduced_motion(true)
  answer(picture.tab, "snow")
  wait(400ms)
  expect swept_keys(picture) == "nosw"
}

test "swept keys show their own letters, and an arrow shows which way a hop goes" {
  picture = known_field("first").open()

  // The hop from O to W bows to its left, which is down the screen.
  expect color_at(picture, 'w', dx: 3.5, dy: 0.6) == inks[0]
  expect color_at(picture, 'w', dx: 3.5, dy: -0.6).a == 0

  answer(picture.tab, "snow")
  wait(4s)

  // In any font, an S has a stroke near its middle, and an O doesn't.
  middle = [-0.08, -0.04, 0.0, 0.04]
  expect middle.any(dy => is_ink(color_at(picture, 's', dy: dy)))
  expect not middle.any(dy => is_ink(color_at(picture, 'o', dy: dy)))
}

test "the rings don't give away a turned keyboard's angle, until a key does" {
  picture = known_field("sixth").open()

  // U to G is as long as G to U, which is this trail's first hop, but goes the other way.
  type_letters(picture.tab, "ug")
  wait(400ms)
  expect letters_where(picture, -0.38, 0.0, is_ink) == "gu"
  picture.tab.click("Hint")
  wait(1s)
  expect not is_ink(color_at(picture, 'u', dx: -0.38))
}

test "wing marks are drawn beside the last print of an interrupted trail, and no other" {
  picture = known_field("third").open()
  choose_trail(picture.tab, 3)
  wait(400ms)
  around = [-0.2, -0.15, -0.1, -0.05]
  expect around.any(dy => color_at(picture, 'k', dx: -0.55, dy: dy).a > 0)
  expect not around.any(dy => color_at(picture, 'c', dx: -0.55, dy: dy).a > 0)
}

test "another trail's print doesn't cover a swept key" {
  picture = known_field("first").open()
  answer(picture.tab, "snow")
  choose_trail(picture.tab, 3)
  wait(4s)
  expect color_at(picture, 'n', dy: 0.19) == cream
}

// A field this narrow has the largest keys, which put its top row nearest to the story.
test "the first morning's story is above the prints, in every layout" {
  set_time_limit(120s)
  known = KnownField { morning: "first", snowfall: 251, trails: "chill igloo cold" }
  picture = Picture { ..known.open(), has_story: true }
  tab = picture.tab
  tab.set_reduced_motion(true)
  for (width, height) in tight_windows {
    tab.resize(width, height)
    wait(400ms)
    field = tab.bounding_box(css("#marks"))
    story = tab.bounding_box(css(".story"))
    is_above = story.y + story.height <= field.y + picture.place('i', dy: -0.3).1 + 0.01
    expect (width, height, is_above, shallow_prints(picture)) == (width, height, true, "chi")
  }
}
