import test_tabs { BrowserTab, css, wait }
import ./helpers/fields { known_field }
import ./helpers/page {
  answer, choose_trail, first_hop, open_game, open_morning, open_with_two_words, patterns, reply,
  slots, type_letters,
}
import ./helpers/saves { saved_turns }

with test_tabs

test "a word that fits is accepted, and its keys help with the next trail" {
  tab = open_game()
  expect patterns(tab) == ["••••", "••••", "•••••"]
  answer(tab, "snow")
  expect reply(tab) == "SNOW fits, and its keys are swept clear."
  expect patterns(tab) == ["SNOW", "W•N•", "•••••"]
  expect slots(tab) == "W_N_"
  expect tab.texts(css(".keypad .swept")) == ["W", "O", "S", "N"]
}

test "README.md's example plays as it's shown" {
  tab = open_game()
  expect tab.is_visible("Wintry things")
  expect tab.name_of(css("#marks"))
    == "Tracks in the snow. Hop 4.5 right, 1 down. Hop 2.25 right, 2 up. Hop 7 left, 0 down."
  tab.click("Grid")
  answer(tab, "snow")
  expect reply(tab) == "SNOW fits, and its keys are swept clear." and patterns(tab)[1] == "W•N•"
  for word in ["wind", "chill"] { answer(tab, word) }
  expect tab.count(css(".awards .won")) == 3
}

test "the advice says how to start, that a trail has been read, and that they all have" {
  tab = open_game()
  expect reply(tab) == "Each print is on a key. Type the word that hops the same way."
  answer(tab, "snow")
  choose_trail(tab, 1)
  expect reply(tab) == "You've read this trail. Choose another."
  for (number, word) in [(2, "wind"), (3, "chill")] {
    choose_trail(tab, number)
    answer(tab, word)
  }

  choose_trail(tab, 1)
  expect reply(tab) == "You've read every trail in this field."
}

test "a word can be tapped out, corrected and checked on the screen" {
  tab = open_game()
  expect tab.is_disabled("Check")
  for key in ["S", "N", "I", "Erase", "O", "W"] { tab.click(key) }
  expect slots(tab) == "SNOW"
  tab.click("Check")
  expect patterns(tab)[0] == "SNOW"
}

test "each kind of wrong answer is explained, and is left to be mended" {
  tab = open_game()
  answer(tab, "sno")
  expect reply(tab) == "This trail needs 4 letters."
  answer(tab, "q")
  expect reply(tab) == "SNOQ isn't in the word list. That doesn't count as a miss."
  tab.press("backspace")
  answer(tab, "b")
  expect reply(tab) == "SNOB would leave a different trail."
  tab.press("backspace")
  answer(tab, "w")
  answer(tab, "wild")
  expect reply(tab) == "Letter 3 of WILD disagrees with the swept keys."
  expect patterns(tab) == ["SNOW", "W•N•", "•••••"]
}

test "after a miss, typing starts a new word, and the miss is counted once" {
  tab = open_game()
  answer(tab, "snap")
  type_letters(tab, "s")
  expect slots(tab) == "S___"
  answer(tab, "now")
  expect reply(tab) == "SNOW fits, and its keys are swept clear."
  for word in ["wind", "chill"] { answer(tab, word) }
  expect tab.texts(css(".awards li")) == ["All read", "1 miss", "No hints"]
}

test "a typed or tapped letter starts a new word, after each kind of refusal of a full one" {
  set_time_limit(120s)
  tab = open_game()
  answer(tab, "snow")
  for (word, why) in [("wxyz", "word list"), ("wild", "swept keys"), ("wine", "different trail")] {
    for is_tapped in [false, true] {
      tab.press("escape")
      answer(tab, word)
      expect reply(tab).contains(why)
      if is_tapped { tab.click("Q") } else { tab.press("q") }
      expect slots(tab) == "Q_N_" and not reply(tab).contains(why)
    }
  }
}

test "Erase takes one letter off a refused word, and one that was too short is added to" {
  tab = open_game()
  answer(tab, "snap")
  for _ in 0..2 { tab.click("Erase") }
  expect slots(tab) == "SN__"
  tab.press("enter")
  expect reply(tab) == "This trail needs 4 letters."
  type_letters(tab, "ow")
  expect slots(tab) == "SNOW"
}

test "a word that's typed or tapped after a hint takes the place of a full one" {
  set_time_limit(120s)
  is_tapped = each(false, true)
  tab = open_game()
  for step in ["COLD", "Hint", "SNOW", "Check", "WIND", "Check", "CHILL", "Check"] {
    if step == "Hint" or (step == "Check" and is_tapped) {
      tab.click(step)
    } else if step == "Check" {
      tab.press("enter")
    } else if is_tapped {
      for letter in step.chars { tab.click("{letter}") }
    } else {
      type_letters(tab, step.lower_ascii())
    }
  }

  expect tab.texts(css(".awards li")) == ["All read", "No misses", "1 hint"]
}

test "one letter too many starts a new word, as does one after a look at another trail" {
  set_time_limit(120s)
  tab = open_game()
  type_letters(tab, "snowy")
  expect slots(tab) == "Y___"
  tab.press("enter")
  expect reply(tab) == "This trail needs 4 letters."
  tab.press("escape")
  type_letters(tab, "cold")
  for number in [2, 1] { choose_trail(tab, number) }
  type_letters(tab, "s")
  expect slots(tab) == "S___"
  for word in ["now", "wind", "chill"] { answer(tab, word) }
  expect tab.texts(css(".awards li")) == ["All read", "No misses", "No hints"]
}

test "a letter starts a new word even once the last one's refusal has gone" {
  tab = open_game()
  answer(tab, "snap")
  for number in [2, 1] { choose_trail(tab, number) }
  type_letters(tab, "x")
  expect slots(tab) == "X___"
  tab.press("escape")
  answer(tab, "snap")
  tab.click("Hint")
  type_letters(tab, "x")
  expect slots(tab) == "X___"
}

test "capitals are letters, and other keys are ignored" {
  tab = open_game()
  for key in ["backspace", "enter", "shift+s", "7", "ctrl+b", "é"] { tab.press(key) }
  expect slots(tab) == "S___"
  type_letters(tab, "now")
  for key in ["7", "ctrl+b", "é"] { tab.press(key) }
  expect slots(tab) == "SNOW"
}

test "each trail keeps what was typed for it" {
  tab = open_game()
  type_letters(tab, "sn")
  choose_trail(tab, 3)
  expect slots(tab) == "_____" and reply(tab) == "A deep print is a doubled letter."
  type_letters(tab, "c")
  choose_trail(tab, 1)
  expect slots(tab) == "SN__"
}

test "a second Enter changes nothing, and a solved trail takes no letters" {
  tab = open_game()
  choose_trail(tab, 3)
  answer(tab, "chill")
  tab.press("enter")
  expect reply(tab) == "CHILL fits, and its keys are swept clear."
  expect slots(tab) == "____"
  choose_trail(tab, 3)
  type_letters(tab, "x")
  expect slots(tab) == "CHILL"
}

test "a double click, a double tap or two quick Enters check only one trail" {
  set_time_limit(120s)
  tab = open_with_two_words()
  match each("click", "tap", "enter") {
    "click" => tab.double_click("Check")
    "tap" => for _ in 0..2 { tab.tap("Check") }
    else => {
      tab.press("enter")
      wait(200ms)
      tab.press("enter")
    }
  }

  expect reply(tab) == "SNOW fits, and its keys are swept clear."
  expect patterns(tab)[0] == "SNOW" and slots(tab) == "COLD"
  answer(tab, "wind")
  expect reply(tab) == "WIND fits, and its keys are swept clear."
  answer(tab, "chill")
  expect tab.texts(css(".awards li")) == ["All read", "No misses", "No hints"]
}

test "a second press of Check, a second later, checks the next trail" {
  tab = open_with_two_words()
  tab.click("Check")
  wait(1s)
  tab.click("Check")
  expect reply(tab) == "Letter 1 of COLD disagrees with the swept keys."
  for word in ["wind", "chill"] { answer(tab, word) }
  expect tab.texts(css(".awards li")) == ["All read", "1 miss", "No hints"]
}

test "choosing a trail by the arrow keys or by its print ends the pause after an accepted word" {
  picture = known_field("first").shown_in(open_with_two_words())
  tab = picture.tab
  tab.press("enter")
  if each("keys", "print") == "keys" {
    for key in ["down", "up"] { tab.press(key) }
  } else {
    picture.click('d')
  }

  tab.press("enter")
  expect reply(tab) == "Letter 1 of COLD disagrees with the swept keys."
}

test "each hint uncovers one more key of the chosen trail, until there are none left" {
  tab = open_game()
  choose_trail(tab, 3)
  tab.click("Hint")
  expect reply(tab) == "You brush the snow from under a print, and find C."
  expect tab.texts(css(".keypad .swept")) == ["C"]
  for _ in 0..3 { tab.click("Hint") }
  expect patterns(tab) == ["••••", "•I••", "CHILL"]
  expect tab.is_disabled("Hint")
  answer(tab, "chill")
  expect reply(tab) == "CHILL fits, and its keys are swept clear."
}

test "the arrow keys go round the trails, and Escape clears the word" {
  tab = open_game()
  tab.press("up")
  type_letters(tab, "ch")
  expect slots(tab) == "CH___"
  tab.press("escape")
  expect slots(tab) == "_____"
  tab.press("down")
  answer(tab, "snow")
  expect patterns(tab)[0] == "SNOW"
}

test "closing the help with Escape keeps the word" {
  tab = open_game()
  type_letters(tab, "sn")
  tab.press("?")
  expect tab.count(css(".legend li")) == 3
  tab.press("escape")
  expect tab.count(css(".legend li")) == 0 and slots(tab) == "SN__"
}

fn expect_sixth_morning_untouched(tab: BrowserTab) {
  expect first_hop(tab) == "2.01 right, 0.08 down" and tab.is_disabled("Further")
  expect slots(tab) == "_____" and saved_turns(tab) is none
}

test "keys change nothing in the game while the help is open, or with Ctrl or Alt" {
  tab = open_morning("sixth")
  tab.click("How to play")
  for key in [".", "+", "s", "escape"] { tab.press(key) }
  expect tab.count(css(".help")) == 0
  expect_sixth_morning_untouched(tab)
  for key in ["ctrl+=", "ctrl+.", "alt+s"] { tab.press(key) }
  expect_sixth_morning_untouched(tab)
}

test "the help tells of each way to move the view, and of the grid" {
  tab = open_game()
  tab.press("?")
  expect tab.texts(css(".help .tool"))
    == ["Turn left", "Turn right", "Upright", "Closer", "Further", "Grid"]
  for way in ["dragging", "wheel", "pinch", "Shift with an arrow"] {
    expect tab.has_text(css(".help"), way)
  }
}

test "the help says what a broken ring means" {
  tab = open_game()
  tab.press("?")
  expect tab.has_text(
    css(".help"),
    "A broken ring isn't exactly on the print with its letter's number",
  )
}

test "the angle is called unknown from the sixth morning, until a key is uncovered" {
  tab = open_morning("fifth")
  expect not tab.is_visible("Angle unknown")
  tab.click("Mornings")
  tab.click("Morning 6, Fruit and nuts, 0 stars")
  expect tab.is_visible("Angle unknown")
  tab.click("Hint")
  expect not tab.is_visible("Angle unknown")
}

test "a miss leaves the angle unknown, a hint tells it, and fresh snow hides it again" {
  set_time_limit(120s)
  tab = open_morning("sixth")
  answer(tab, "grape")
  expect reply(tab) == "GRAPE would leave a different trail."
  expect tab.is_visible("Angle unknown") and tab.is_disabled("Upright")
  tab.click("Hint")
  expect reply(tab) == "You brush the snow from under a print, and find G."
  expect not tab.is_visible("Angle unknown")
  tab.click("Upright")
  expect first_hop(tab) == "1.75 right, 1 up"
  for word in ["guava", "apple", "acorn"] { answer(tab, word) }
  tab.click("Fresh snow")
  expect tab.is_visible("Angle unknown") and tab.is_disabled("Upright")
}
