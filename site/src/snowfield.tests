import test_tabs { css, wait }
import ./helpers/fields { KnownField, known_field }
import ./helpers/page { answer, choose_trail, chosen_trail, open_game, open_morning, reply, slots }
import ./helpers/picture { Picture }
import ./helpers/pixels { shallow_prints, swept_keys }
import ./helpers/windows { tight_windows }

with test_tabs

test "the prints follow the canvas when the window changes size" {
  picture = known_field("first").open()
  picture.tab.resize(500, 800)
  wait(3s)
  expect shallow_prints(picture) == "nosw"
}

test "clicking a print chooses its trail, and clicking a shared one goes through them" {
  picture = known_field("first").open()
  for (letter, number) in [("l", 3), ("i", 2), ("i", 3), ("e", 3), ("s", 1)] {
    picture.click(letter[0])
    expect chosen_trail(picture.tab) == number
  }

  picture.click('d')
  answer(picture.tab, "wind")
  expect slots(picture.tab) == "__I__"
}

test "a screen reader is given the chosen trail's hops" {
  tab = open_morning("third")
  choose_trail(tab, 3)
  expect tab.name_of(css("#marks"))
    == "Tracks in the snow. Hop 5.25 right, 2 up. A deep print. Hop 0.75 left, 1 down. Then 2 letters are missing."
}

test "a screen reader is given a turned trail's hops as they look, which keeps the angle a secret" {
  // From G to U is 1.75 right and 1 up, before the turn of 32°.
  expect open_morning("sixth")
    .name_of(css("#marks"))
    .starts_with("Tracks in the snow. Hop 2.01 right, 0.08 down.")
}

test "a screen reader isn't told that a solved trail's letters are missing" {
  tab = open_morning("fourth")
  choose_trail(tab, 4)
  answer(tab, "spark")
  choose_trail(tab, 4)
  expect tab.name_of(css("#marks"))
    == "Tracks in the snow. Hop 7.75 right, 1 up. Hop 8.75 left, 1 down. Hop 2.75 right, 1 up. Hop 4.25 right, 1 down."
}

// The text for screen readers has just the hops between these letters, as the picture shows them.
fn expect_described(picture: Picture, letters: Str, is_interrupted: Bool) {
  text = picture.tab.name_of(css("#marks"))
  expect text.ends_with("missing.") == is_interrupted
  told = text.split_text(" Hop ").list()[1..].map(hop => hop.words().list())
  landings =
    List.filled_by(letters.size - 1, at => at + 1).filter(at => letters[at] != letters[at - 1])
  expect told.size == landings.size
  for index, at in landings {
    (dx, dy) = picture.hop(letters[at - 1], letters[at])
    expect signed(told[index][0], told[index][1] == "left,").is_near(dx, 0.006)
    expect signed(told[index][2], told[index][3] == "up.").is_near(dy, 0.006)
  }
}

fn signed(number: Str, is_negative: Bool) -> F64 {
  (number.to_float() else panic("that isn't a number")) * if is_negative { -1.0 } else { 1.0 }
}

test "a screen reader is given what the picture shows, from a field's first move to its last" {
  set_time_limit(120s)
  known = each(known_field("fifth"), known_field("tenth"))
  picture = known.open()
  words = known.words()
  for at, word in words {
    expect_described(picture, known.landed()[at], known.landed()[at] != word)
    answer(picture.tab, word)
    choose_trail(picture.tab, at + 1)
    if at == words.size - 1 { break }
    expect_described(picture, word, false)
    choose_trail(picture.tab, at + 2)
  }

  // A finished field is turned upright.
  for at, word in words {
    choose_trail(picture.tab, at + 1)
    expect_described(Picture { ..picture, degrees: 0.0 }, word, false)
  }
}

test "with reduced motion, keys are uncovered at once" {
  picture = known_field("first").open()
  picture.tab.set_reduced_motion(true)
  answer(picture.tab, "snow")
  wait(400ms)
  expect swept_keys(picture) == "nosw"
}

test "the story shows until a key is uncovered, and again after fresh snow" {
  set_time_limit(120s)
  (tab, story) = (open_game(), css(".story"))
  expect tab.is_visible(story)
  answer(tab, "cold")
  expect reply(tab) == "COLD would leave a different trail." and tab.is_visible(story)
  tab.click("Hint")
  expect not tab.is_visible(story)
  tab.reload()
  expect not tab.is_visible(story)
  for word in ["snow", "wind", "chill"] { answer(tab, word) }
  tab.click("Fresh snow")
  expect tab.is_visible(story)
}

// A field this narrow has the largest keys, which put its top row nearest to the story.
test "the first morning's story is above the prints, in every layout" {
  set_time_limit(120s)
  known = KnownField { morning: "first", snowfall: 251, trails: "chill igloo cold" }
  picture = Picture { ..known.open(), has_story: true }
  tab = picture.tab
  tab.set_reduced_motion(true)
  for (width, height) in tight_windows {
    tab.resize(width, height)
    wait(400ms)
    field = tab.bounding_box(css("#marks"))
    story = tab.bounding_box(css(".story"))
    is_above = story.y + story.height <= field.y + picture.place('i', dy: -0.3).1 + 0.01
    expect (width, height, is_above, shallow_prints(picture)) == (width, height, true, "chi")
  }
}
