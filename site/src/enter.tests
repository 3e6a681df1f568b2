import test_tabs { css, wait }
import ./helpers/page {
  answer, choose_trail, open_game, open_with_two_words, patterns, reply, slots, type_letters,
}

with test_tabs

test "Enter checks the word after going to another trail and back" {
  tab = open_game()
  type_letters(tab, "snow")
  choose_trail(tab, 2)
  choose_trail(tab, 1)
  tab.press("enter")
  expect patterns(tab)[0] == "SNOW"
}

test "Enter checks the word after a click on the advice below it" {
  tab = open_game()
  type_letters(tab, "snow")
  tab.click(css(".reply"))
  tab.press("enter")
  expect patterns(tab)[0] == "SNOW"
}

// Shift is still down for someone who types in capitals.
test "Enter checks the word wherever the focus is, unless that's on a button for it to press" {
  set_time_limit(120s)
  tab = open_game()
  for key in ["enter", "shift+enter"] {
    for place in ["#word", "h1", ".field", "[aria-selected=true]", ".reply", ".keypad .erase"] {
      tab.press("escape")
      type_letters(tab, "sn")
      tab.click(css(place))
      tab.press(key)
      expect (key, place, reply(tab)) == (key, place, "This trail needs 4 letters.")
    }
  }

  type_letters(tab, "now")
  tab.press_in("Hint", "enter")
  expect reply(tab) == "You brush the snow from under a print, and find S."
}

test "typing after a click in the header leaves Enter to check the word" {
  tab = open_game()
  type_letters(tab, "sn")
  tab.click("Turn sound off")
  answer(tab, "ow")
  expect patterns(tab)[0] == "SNOW" and tab.is_visible("Turn sound on")
}

test "straight after a click in the header, Enter presses that button again" {
  tab = open_game()
  type_letters(tab, "snow")
  tab.click("Turn sound off")
  expect tab.is_visible("Turn sound on")
  tab.press("enter")
  expect tab.is_visible("Turn sound off")
  expect slots(tab) == "SNOW" and patterns(tab)[0] == "••••"
}

test "Next morning and Fresh snow give the focus to the word, so Enter presses nothing" {
  tab = open_game()
  for word in ["snow", "wind", "chill"] { answer(tab, word) }
  (button, morning) = each(("Next morning", 2), ("Fresh snow", 1))
  tab.click(button)
  expect tab.is_focused(css("#word"))
  before = tab.screen()
  tab.press("enter")
  expect tab.is_visible("Morning {morning} of 12") and tab.screen() == before
}

test "an Enter that's held checks the word only once, wherever it's pressed" {
  tab = open_with_two_words()
  tab.key_down("enter")
  wait(1s)
  tab.click(css(each("#word", "h1", ".reply", "[aria-selected=true]")))
  tab.key_repeat("enter")
  expect patterns(tab)[0] == "SNOW" and not reply(tab).contains("COLD")
  tab.key_up("enter")
  tab.press("enter")
  expect reply(tab) == "Letter 1 of COLD disagrees with the swept keys."
}

test "Enter with Ctrl checks the word from the desk, but not when nothing has the focus" {
  tab = open_game()
  type_letters(tab, "snow")
  (place, pattern) = each(("#word", "SNOW"), (".reply", "SNOW"), ("h1", "••••"))
  tab.click(css(place))
  tab.press("ctrl+enter")
  expect patterns(tab)[0] == pattern
}
