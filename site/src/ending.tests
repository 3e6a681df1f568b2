import test_tabs { BrowserTab, css }
import ./helpers/page {
  answer, choose_trail, open_game, open_morning, patterns, reply, slots, type_letters,
}

with test_tabs

test "a clean morning earns three stars, and leads to the next" {
  tab = open_game()
  for word in ["snow", "wind", "chill"] { answer(tab, word) }
  expect tab.texts(css(".awards .won")) == ["All read", "No misses", "No hints"]
  tab.click("Next morning")
  expect tab.is_visible("Morning 2 of 12") and tab.is_visible("Animals")
  expect patterns(tab) == ["•••••", "••••••", "••••"]
  answer(tab, "llama")
  expect patterns(tab) == ["LLAMA", "••A••L", "••L•"]
}

test "misses and hints are counted, but not a repeated miss or an unknown word" {
  tab = open_game()
  answer(tab, "snob")
  tab.press("enter")
  tab.press("backspace")
  answer(tab, "q")
  tab.press("backspace")
  for _ in 0..2 { tab.click("Hint") }
  for word in ["w", "wind", "chill"] { answer(tab, word) }
  expect tab.texts(css(".awards li")) == ["All read", "1 miss", "2 hints"]
  expect tab.texts(css(".awards .won")) == ["All read"]
}

test "fresh snow brings new trails on the same theme" {
  tab = open_game()
  for word in ["snow", "wind", "chill"] { answer(tab, word) }
  tab.click("Fresh snow")
  expect tab.is_visible("Wintry things") and tab.count(css(".keypad .swept")) == 0
  expect patterns(tab).all(pattern => pattern.replace("•", "") == "")
  expect slots(tab).replace("_", "") == ""
}

// Hints tell all of a trail's letters, so this reads the robin's words without knowing them.
fn words_by_hints(tab: BrowserTab) -> List<Text> {
  List.filled_by(patterns(tab).size, at => {
    choose_trail(tab, at + 1)
    while not tab.is_disabled("Hint") { tab.click("Hint") }
    slots(tab)
  })
}

test "fresh snow brings none of the words just read, and is the same after a reload" {
  set_time_limit(120s)
  tab = open_morning("ninth")
  for word in ["atlas", "route", "railway", "travel"] { answer(tab, word) }
  tab.click("Fresh snow")
  expect patterns(tab).map(pattern => pattern.has('+')) == [false, false, true, true]
  tab.reload()
  expect words_by_hints(tab) == ["GUIDE", "PLANE", "WAGON", "BACKPACK"]
  tab.click("Mornings")
  expect tab.is_visible("Morning 9, Going places, 3 stars")
}

test "fresh snow doesn't bring back all three words of the first morning's snowfall 83" {
  set_time_limit(120s)
  tab = open_morning("first", snowfall: 83)
  for word in ["sled", "chill", "skate"] { answer(tab, word) }
  tab.click("Fresh snow")
  expect words_by_hints(tab).filter(word => ["SLED", "CHILL", "SKATE"].has(word)) == []
}

test "the last morning tells its angle and the winter's stars, and has no next" {
  tab = open_morning("twelfth")
  for word in ["dove", "peacock", "peril", "magpie", "toucan"] { answer(tab, word) }
  expect tab.texts(css(".ending p")) == [
    "The keyboard was turned 118° counterclockwise.",
    "That was the last morning. You have 3 of 36 stars.",
  ]
  expect not tab.is_visible("Next morning")
  expect reply(tab) == "TOUCAN fits, and its keys are swept clear."
}

test "a double click doesn't press the button that takes the first one's place" {
  tab = open_game()
  for word in ["snow", "wind"] { answer(tab, word) }
  type_letters(tab, "chill")
  tab.double_click("Check")
  expect tab.is_visible("Morning 1 of 12") and tab.is_visible("All read")
  tab.double_click("Fresh snow")
  expect tab.is_visible("Hint") and tab.count(css(".keypad .swept")) == 0
  expect tab.attribute("Grid", "aria-pressed") == "false"
  tab.double_click("Hint")
  expect tab.count(css(".keypad .swept")) == 2
}
