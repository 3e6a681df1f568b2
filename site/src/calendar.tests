import test_tabs { css, wait }
import ./helpers/fields { known_field }
import ./helpers/page { answer, choose_trail, open_game, patterns, reply, slots, type_letters }
import ./helpers/pixels { swept_keys }

with test_tabs

test "the calendar shows each morning's best stars, even after fresh snow" {
  tab = open_game()
  tab.click("Hint")
  for word in ["snow", "wind", "chill"] { answer(tab, word) }
  tab.click("Fresh snow")
  tab.click("Mornings")
  expect tab.is_visible("2 of 36 stars") and tab.is_visible("Morning 1, Wintry things, 2 stars")
  expect tab.count(css(".calendar li")) == 12 and tab.count(css(".calendar .won")) == 2
  expect tab.texts(css(".calendar small"))[4..7]
    == ["4 trails, 2 cut short", "3 trails, turned", "3 trails, 1 cut short, turned"]
}

test "a morning that's left half done is found as it was, and none of it shows in another" {
  tab = open_game()
  answer(tab, "snow")
  type_letters(tab, "wi")
  tab.click("Mornings")
  tab.click("Morning 6, Fruit and nuts, 0 stars")
  expect slots(tab) == "_____" and reply(tab).starts_with("The keyboard has turned")
  wait(400ms)
  expect swept_keys(known_field("sixth").shown_in(tab)) == ""
  tab.click("Mornings")
  tab.click("Morning 1, Wintry things, 0 stars")
  expect patterns(tab) == ["SNOW", "W•N•", "•••••"] and slots(tab) == "WIN_"
}

test "a morning with fewer trails can be opened from the last trail of one with more" {
  tab = open_game()
  tab.click("Mornings")
  tab.click("Morning 12, Birds, 0 stars")
  choose_trail(tab, 5)
  tab.click("Mornings")
  tab.click("Morning 2, Animals, 0 stars")
  expect slots(tab) == "_____"
}

test "letters typed while the calendar is open don't reach the word" {
  tab = open_game()
  tab.click("Mornings")
  type_letters(tab, "sn")
  tab.press("escape")
  type_letters(tab, "w")
  expect slots(tab) == "W___"
}
