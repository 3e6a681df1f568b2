import test_tabs { css, wait }
import ./helpers/page {
  answer, choose_trail, open_game, open_morning, open_save, patterns, reply, slots, trail_tab,
  type_letters,
}
import ./helpers/saves { save_from_the_first_release, save_from_when_words_repeated }

with test_tabs

test "a reload comes back to the same morning, at its first unsolved trail" {
  tab = open_game()
  for word in ["snow", "wind", "chill"] { answer(tab, word) }
  tab.click("Next morning")
  answer(tab, "llama")
  tab.click("Hint")
  tab.reload()
  expect patterns(tab) == ["LLAMA", "W•A••L", "W•L•"]
  expect slots(tab) == "W_A__L"
}

test "two tabs share a field, even when one solves what the other is typing" {
  set_time_limit(120s)
  (first, second) = (open_game(), open_game())
  type_letters(second, "sno")
  answer(first, "snow")
  wait(400ms)
  expect slots(second) == "SNOW"
  answer(second, "b")
  choose_trail(second, 3)
  answer(second, "chill")
  answer(first, "wind")
  wait(400ms)
  for tab in [first, second] { expect tab.count(css(".awards .won")) == 3 }
  first.click("Fresh snow")
  wait(400ms)
  expect patterns(second) == patterns(first) and second.is_visible("Hint")
}

test "a save from the first release is still read, with its moves and its stars" {
  tab = open_save(save_from_the_first_release)
  expect patterns(tab) == ["LLAMA", "W•A••L", "W•L•"]
  tab.click("Mornings")
  expect tab.is_visible("Morning 1, Wintry things, 2 stars")
}

// Two of these words are in the morning's first field too.
test "a save from when fresh snow repeated words has the same trails, angle, moves and stars" {
  tab = open_save(save_from_when_words_repeated)
  expect patterns(tab) == ["PLANE", "•••••E", "•••+2", "•A•L•+2"]
  tab.click("Mornings")
  expect tab.is_visible("Morning 9, Going places, 2 stars")
  tab.press("escape")
  for word in ["bridge", "route", "railway"] { answer(tab, word) }
  expect patterns(tab) == ["PLANE", "BRIDGE", "ROUTE", "RAILWAY"]
  expect tab.is_visible("The keyboard was turned 105° counterclockwise.")
}

test "a hint on the fifth trail counts, comes back after a reload, and costs a star" {
  set_time_limit(120s)
  tab = open_morning("twelfth")
  for word in ["dove", "peacock"] { answer(tab, word) }
  choose_trail(tab, 5)
  tab.click("Hint")
  expect patterns(tab)[4] == "TO•C+2" and tab.texts(css(".keypad .swept")).has("T")
  tab.reload()
  expect patterns(tab)[4] == "TO•C+2"
  for word in ["perch", "magpie", "toucan"] { answer(tab, word) }
  expect tab.texts(css(".awards li")) == ["All read", "No misses", "1 hint"]
  expect tab.count(css(".awards .won")) == 2
}

test "a miss, a hint and an answer count on each of five trails, and come back after a reload" {
  set_time_limit(120s)
  tab = open_morning("twelfth")
  misses = ["wren", "ostrich", "robin", "parrot", "pigeon"]
  for at, miss in misses {
    choose_trail(tab, at + 1)
    answer(tab, miss)
    tab.click("Hint")
  }

  tab.reload()
  expect tab.texts(css(".keypad .swept")) == ["E", "T", "P", "D", "M"]
  for word in ["dove", "peacock", "perch", "magpie", "toucan"] { answer(tab, word) }
  tab.reload()
  expect tab.texts(css(".awards li")) == ["All read", "5 misses", "5 hints"]
}

test "the game starts afresh if what was saved can't be read" {
  tab = open_morning("thirteenth")
  expect tab.is_visible("Morning 1 of 12")
  answer(tab, "snow")
  expect patterns(tab)[0] == "SNOW"
}

test "the game goes on when storage is full" {
  tab = open_game()
  tab.set_storage_full(true)
  for word in ["snow", "wind"] { answer(tab, word) }
  expect patterns(tab) == ["SNOW", "WIND", "••I••"]
}

test "an interrupted trail shows what's missing, and takes any word that fits" {
  tab = open_morning("fourth")
  expect patterns(tab) == ["•••••", "•••••", "••••", "•••+2"]
  choose_trail(tab, 4)
  expect tab.count(css(".slots .flown")) == 2
  expect reply(tab) == "The robin flew off with 2 letters to go. Any word that fits will do."
  answer(tab, "spark")
  expect reply(tab) == "SPARK fits too! The robin was writing SPADE."
  expect tab.texts(css(".keypad .swept")) == ["R", "P", "A", "S", "K"]
}

test "hints tell an interrupted trail's missing letters, and the count of them stays" {
  tab = open_morning("eleventh")
  expect patterns(tab) == ["•••••", "••••+2", "•••••+2", "•••••+3"]
  tab.press("up")
  for _ in 0..6 { tab.click("Hint") }
  expect reply(tab) == "The robin's next letter would have been E."
  expect slots(tab) == "PRINCE__" and patterns(tab)[3] == "PRINC+3"
  expect tab.texts(css(".keypad .swept")) == ["R", "I", "P", "C", "N"]
}

test "a letter that a hint told isn't swept, and doesn't rule out another word that fits" {
  tab = open_morning("fourth")
  expect [1, 2, 3, 4].map(number => tab.name_of(trail_tab(number))) == [
    "Trail 1: 5 letters",
    "Trail 2: 5 letters",
    "Trail 3: 4 letters",
    "Trail 4: 5 letters, 2 missing",
  ]
  choose_trail(tab, 4)
  for _ in 0..4 { tab.click("Hint") }
  expect reply(tab) == "The robin's next letter would have been D."
  answer(tab, "spark")
  expect tab.name_of(trail_tab(4)) == "Trail 4: spark"
  expect tab.texts(css(".keypad .swept")) == ["R", "P", "A", "S", "K"]
}
