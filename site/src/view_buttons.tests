import test_tabs { BoundingBox, css, role, wait }
import ./helpers/colors { is_about, is_ink, white }
import ./helpers/fields { known_field }
import ./helpers/page {
  answer, first_hop, open_game, open_morning, patterns, press_times, reply, type_letters,
}
import ./helpers/picture { Picture }
import ./helpers/pixels {
  has_prints_on, letters_of, letters_where, ruler_ends, shallow_prints, swept_keys,
}
import ./helpers/windows { smallest_windows, tight_windows }

with test_tabs

test "the rings turn with the prints, the angle stays unknown, and turning costs no star" {
  set_time_limit(120s)
  picture = known_field("sixth").open()
  tab = picture.tab
  expect first_hop(tab) == "2.01 right, 0.08 down"
  type_letters(tab, "gu")
  for _ in 0..6 { tab.click("Turn left") }
  wait(400ms)
  turned = Picture { ..picture, degrees: 2.0 }
  expect first_hop(tab) == "1.78 right, 0.94 up" and shallow_prints(turned) == "aguv"
  expect letters_where(turned, -0.38, 0.0, is_ink) == "gu"
  expect tab.is_visible("Angle unknown") and tab.is_disabled("Upright")
  for word in ["ava", "apple", "acorn"] { answer(tab, word) }
  expect tab.count(css(".awards .won")) == 3 and not tab.is_visible("Turn left")
  expect tab.is_visible("The keyboard was turned 32° clockwise.")

  // From ACORN's A to its C, on an upright keyboard.
  expect first_hop(tab) == "2.5 right, 1 down"
  tab.click("Fresh snow")
  expect first_hop(tab) == "0.48 left, 1.53 up"
}

test "Upright lays the keyboard like the keypad, which an answer alone doesn't" {
  set_time_limit(120s)
  picture = known_field("tenth").open()
  tab = picture.tab
  answer(tab, "night")
  wait(4s)
  expect first_hop(tab) == "0.53 right, 2.07 up" and swept_keys(picture) == "ghint"
  tab.click("Upright")
  wait(400ms)
  expect first_hop(tab) == "0.75 right, 2 down"
  expect swept_keys(Picture { ..picture, degrees: 0.0 }) == "ghint"
  tab.click("Turn right")
  expect first_hop(tab) == "0.57 right, 2.06 down"
  tab.click("Upright")
  expect first_hop(tab) == "0.75 right, 2 down"
  expect reply(tab) == "NIGHT fits, and its keys are swept clear."
}

test "a turn button repeats while it's held, and stops when it's let go or left" {
  set_time_limit(120s)
  tab = open_morning("sixth")
  ending = each("let go", "leave", "lift a finger", "lose a finger")
  type_letters(tab, "guava")
  if ending.ends_with("finger") {
    tab.finger_down("Turn left", 16.0, 16.0)
  } else {
    tab.hover("Turn left")
    tab.pointer_down()
  }

  // That's time for six steps.
  wait(730ms)
  match ending {
    "let go" => tab.pointer_up()
    "leave" => tab.point_at(css("#marks"), 100.0, 100.0)
    "lift a finger" => tab.finger_up()
    else => tab.cancel_touch()
  }

  wait(1s)
  expect first_hop(tab) == "1.78 right, 0.94 up"
  tab.press("enter")
  expect patterns(tab)[0] == "GUAVA"
}

test "Space and Enter press a turn button again and again, and repeat while held" {
  tab = open_morning("sixth")
  key = each("space", "enter")
  type_letters(tab, "grape")
  tab.press_in("Turn left", key)
  tab.key_down(key)
  for _ in 0..4 { tab.key_repeat(key) }
  tab.key_up(key)
  expect first_hop(tab) == "1.78 right, 0.94 up" and tab.is_focused("Turn left")
  expect reply(tab).starts_with("The keyboard has turned")
}

test "Closer and Further step from the whole field to three times its size, with the ruler" {
  set_time_limit(120s)
  picture = known_field("twelfth").open()
  tab = picture.tab
  tab.resize(320, 568, pixel_ratio: 2.0)
  wait(4s)
  (closer, further) = each(("Closer", "Further"), ("+", "-"), ("=", "-"))
  for at, scale in [1.5, 2.0, 2.5, 3.0, 2.5, 2.0, 1.5, 1.0] {
    control = if at < 4 { closer } else { further }
    if control.size > 1 { tab.click(control) } else { tab.press(control) }
    wait(400ms)
    expect has_prints_on(Picture { ..picture, scale }, "dove")
    expect (tab.is_disabled("Closer"), tab.is_disabled("Further")) == (scale == 3.0, scale == 1.0)
    if closer == "Closer" and at < 4 {
      (first, last) = ruler_ends(tab)
      expect F64(last - first).is_near(scale * picture.key_size(), 2.0)
    }
  }
}

test "the first morning has only Closer and Further" {
  tab = open_game()
  expect tab.count(css(".view-buttons button")) == 2
  expect tab.is_enabled("Closer") and tab.is_disabled("Further")
}

test "a button's tooltip covers none of the others" {
  tab = open_morning("sixth")
  tab.hover("Turn left")
  wait(1s)
  expect not tab.bounding_box(role(:tooltip)).overlaps(tab.bounding_box(css(".view-buttons")))
}

test "Tab reaches each of the five buttons in turn" {
  tab = open_morning("sixth")
  tab.click("Hint")
  tab.press("+")
  tab.focus("How to play")
  for label in ["Turn left", "Turn right", "Upright", "Closer", "Further"] {
    tab.press("tab")
    expect tab.is_focused(role(:button, label))
  }
}

test "Enter checks the word after a click on any of the buttons" {
  set_time_limit(120s)
  tab = open_morning("sixth")
  tab.click("Hint")
  for label in ["Turn left", "Turn right", "Upright", "Closer", "Further"] {
    tab.press("escape")
    type_letters(tab, "gu")
    tab.click(label)
    tab.press("enter")
    expect (label, reply(tab)) == (label, "This trail needs 5 letters.")
  }
}

test "holding Enter on a button that reaches its limit doesn't go on to check the word" {
  tab = open_morning("sixth")
  type_letters(tab, "grape")
  tab.press("+")
  tab.focus("Further")
  tab.key_down("enter")
  for _ in 0..3 { tab.key_repeat("enter") }
  tab.key_up("enter")
  expect tab.is_disabled("Further") and reply(tab).starts_with("The keyboard has turned")
  tab.press("enter")
  expect reply(tab) == "GRAPE would leave a different trail."
}

// tags.tests holds that no print or tag is ever in that corner.
test "in every layout, the buttons are big enough, and keep to their corner of the field" {
  set_time_limit(120s)
  (morning, count) = each(("first", 2), ("twelfth", 5))
  tab = open_morning(morning, has_touch: each(false, true))
  for (width, height) in tight_windows {
    tab.resize(width, height)
    field = tab.bounding_box(css("#marks"))
    (right, bottom) = (field.x + field.width, field.y + field.height)
    buttons = tab.bounding_boxes(css(".view-buttons button"))
    expect buttons.size == count
    for box in buttons {
      expect box.width >= 30.0 and box.height >= 30.0
      expect right - 37.0 <= box.x <= right - box.width
      expect max(field.y, bottom - 18.0 - 32.0 * F64(count)) <= box.y <= bottom - 15.0 - box.height
      expect not box.overlaps(tab.bounding_box(css(".story, .turned")))
    }
  }
}

test "on the smallest phones, at every 15°, each print is in sight and nothing is under a button" {
  set_time_limit(240s)
  picture = known_field("twelfth").open()
  (tab, (width, height)) = (picture.tab, each(smallest_windows))
  tab.resize(width, height)
  for box in tab.bounding_boxes(css(".view-buttons button, .actions button")) {
    expect box.x + box.width <= F64(width) and box.y + box.height <= F64(height)
  }

  (field, buttons) = (tab.bounding_box(css("#marks")), tab.bounding_box(css(".view-buttons")))
  for turn in 15..=360 by 15 {
    press_times(tab, ".", 3)
    turned = Picture { ..picture, degrees: picture.degrees + F64(turn) }
    expect has_prints_on(turned, "dove")
    radius = 0.3 * turned.key_size()
    for (x, y) in letters_of(picture.letters).bytes.map(letter => turned.place(letter)) {
      print = BoundingBox {
        x: field.x + x - radius,
        y: field.y + y - radius,
        width: 2.0 * radius,
        height: 2.0 * radius,
      }

      expect radius < x < field.width - radius and radius < y < field.height - radius
      expect not print.overlaps(buttons)
    }

    // A tag is at least 15 pixels high, and would cross this line on its way under the buttons.
    for down in 0..160 by 7 {
      color =
        tab.color_at(css("#marks"), buttons.x - field.x + 1.0, buttons.y - field.y + F64(down))
      expect not is_about(color, white)
    }
  }
}
