import test_tabs { css }
import ./helpers { answer, open_game, open_morning, patterns, reply, slots, type_letters }

with test_tabs

test "a clean morning earns three stars, and leads to the next" {
  tab = open_game()
  for word in ["snow", "wind", "chill"] { answer(tab, word) }
  expect tab.texts(css(".awards .won")) == ["All read", "No misses", "No hints"]
  tab.click("Next morning")
  expect tab.is_visible("Morning 2 of 12") and tab.is_visible("Animals")
  expect patterns(tab) == ["•••••", "••••••", "••••"]
  answer(tab, "llama")
  expect patterns(tab) == ["LLAMA", "••A••L", "••L•"]
}

test "misses and hints are counted, but not a repeated miss or an unknown word" {
  tab = open_game()
  answer(tab, "snob")
  tab.press("enter")
  tab.press("backspace")
  answer(tab, "q")
  tab.press("backspace")
  for _ in 0..2 { tab.click("Hint") }
  for word in ["w", "wind", "chill"] { answer(tab, word) }
  expect tab.texts(css(".awards li")) == ["All read", "1 miss", "2 hints"]
  expect tab.texts(css(".awards .won")) == ["All read"]
}

test "fresh snow brings new trails on the same theme" {
  tab = open_game()
  for word in ["snow", "wind", "chill"] { answer(tab, word) }
  tab.click("Fresh snow")
  expect tab.is_visible("Wintry things") and tab.count(css(".keypad .swept")) == 0
  expect patterns(tab).all(pattern => pattern.replace("•", "") == "")
  expect slots(tab).replace("_", "") == ""
}

test "the last morning tells its angle and the winter's stars, and has no next" {
  tab = open_morning("twelfth")
  for word in ["dove", "peacock", "peril", "magpie", "toucan"] { answer(tab, word) }
  expect tab.texts(css(".ending p")) == [
    "The keyboard was turned 118° counterclockwise.",
    "That was the last morning. You have 3 of 36 stars.",
  ]
  expect not tab.is_visible("Next morning")
  expect reply(tab) == "TOUCAN fits, and its keys are swept clear."
}

test "a double click doesn't press the button that takes the first one's place" {
  tab = open_game()
  for word in ["snow", "wind"] { answer(tab, word) }
  type_letters(tab, "chill")
  tab.double_click("Check")
  expect tab.is_visible("Morning 1 of 12") and tab.is_visible("All read")
  tab.double_click("Fresh snow")
  expect tab.is_visible("Hint") and tab.count(css(".keypad .swept")) == 0
  tab.double_click("Hint")
  expect tab.count(css(".keypad .swept")) == 2
}
