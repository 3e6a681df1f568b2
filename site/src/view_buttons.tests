import test_tabs { BrowserTab, css, wait }
import ./helpers {
  Picture, answer, first_hop, first_snowfalls, is_ink, open_morning, patterns, reply, slots,
  type_letters,
}

with test_tabs

test "the rings turn with the prints, the angle stays unknown, and turning costs no star" {
  set_time_limit(120s)
  picture = first_snowfalls[5].open()
  tab = picture.tab
  expect first_hop(tab) == "2.01 right, 0.08 down"
  type_letters(tab, "gu")
  for _ in 0..6 { tab.click("Turn left") }
  wait(400ms)
  turned = Picture { ..picture, degrees: 2.0 }
  expect first_hop(tab) == "1.78 right, 0.94 up" and turned.shallow_prints() == "aguv"
  expect turned.letters_where(-0.38, 0.0, is_ink) == "gu"
  expect tab.is_visible("Angle unknown") and tab.is_disabled("Upright")
  for word in ["ava", "apple", "acorn"] { answer(tab, word) }
  expect tab.count(css(".awards .won")) == 3 and not tab.is_visible("Turn left")
  expect tab.is_visible("The keyboard was turned 32° clockwise.")

  // From ACORN's A to its C, on an upright keyboard.
  expect first_hop(tab) == "2.5 right, 1 down"
  tab.click("Fresh snow")
  expect first_hop(tab) == "0.48 left, 1.53 up"
}

test "Upright lays the keyboard like the keypad, which an answer alone doesn't" {
  set_time_limit(120s)
  picture = first_snowfalls[9].open()
  tab = picture.tab
  answer(tab, "night")
  wait(4s)
  expect first_hop(tab) == "0.53 right, 2.07 up" and picture.swept_keys() == "ghint"
  tab.click("Upright")
  wait(400ms)
  expect first_hop(tab) == "0.75 right, 2 down"
  expect Picture { ..picture, degrees: 0.0 }.swept_keys() == "ghint"
  tab.click("Turn right")
  expect first_hop(tab) == "0.57 right, 2.06 down"
  tab.click("Upright")
  expect first_hop(tab) == "0.75 right, 2 down"
  expect reply(tab) == "NIGHT fits, and its keys are swept clear."
}

test "a turn button repeats while it's held, and stops when it's let go or left" {
  set_time_limit(120s)
  tab = open_morning("sixth")
  ending = each("let go", "leave", "lift a finger", "lose a finger")
  type_letters(tab, "guava")
  if ending.ends_with("finger") {
    tab.finger_down("Turn left", 16.0, 16.0)
  } else {
    tab.hover("Turn left")
    tab.pointer_down()
  }

  // That's time for six steps.
  wait(730ms)
  match ending {
    "let go" => tab.pointer_up()
    "leave" => tab.point_at(css("#marks"), 100.0, 100.0)
    "lift a finger" => tab.finger_up()
    else => tab.cancel_touch()
  }

  wait(1s)
  expect first_hop(tab) == "1.78 right, 0.94 up"
  tab.press("enter")
  expect patterns(tab)[0] == "GUAVA"
}

test "Space and Enter press a turn button again and again, and repeat while held" {
  tab = open_morning("sixth")
  key = each("space", "enter")
  type_letters(tab, "grape")
  tab.press_in("Turn left", key)
  tab.key_down(key)
  for _ in 0..4 { tab.key_repeat(key) }
  tab.key_up(key)
  expect first_hop(tab) == "1.78 right, 0.94 up" and tab.is_focused("Turn left")
  expect reply(tab).starts_with("The keyboard has turned")
}
