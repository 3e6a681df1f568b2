import test_tabs { BrowserTab, css, wait }
import ./helpers/fields { known_field }
import ./helpers/page {
  answer, chosen_trail, drag, first_hop, patterns, press_times, reply, slots, type_letters,
}
import ./helpers/picture { Picture }
import ./helpers/pixels { has_prints_on, shallow_prints, swept_keys }

with test_tabs

fn middle_of(tab: BrowserTab) -> (F64, F64) {
  box = tab.bounding_box(css("#marks"))
  (box.width / 2.0, box.height / 2.0)
}

// A test can only turn the wheel over the middle of an element.
fn roll_over(tab: BrowserTab, selector: Str, pixels: F64) {
  tab.scroll_by(css(selector), 0.0, pixels)
  wait(400ms)
}

test "a drag turns the field about its middle and chooses nothing, and a tap then finds a print" {
  set_time_limit(120s)
  picture = known_field("twelfth").open()
  (tab, is_touch) = (picture.tab, each(false, true))
  answer(tab, "wren")
  ((x, y), (middle_x, middle_y)) = (picture.place('m'), middle_of(tab))
  drag(tab, (x, y), (middle_x - (y - middle_y), middle_y + (x - middle_x)), is_touch: is_touch)
  expect chosen_trail(tab) == 1 and first_hop(tab) == "4.61 right, 3.58 up"
  expect slots(tab) == "WREN" and reply(tab) == "WREN would leave a different trail."
  turned = Picture { ..picture, degrees: -28.0 }
  expect shallow_prints(turned) == "deov"
  if is_touch {
    tab.finger_down(css("#marks"), turned.place('m').0, turned.place('m').1)
    tab.finger_up()
  } else {
    turned.click('m')
  }

  expect chosen_trail(tab) == 4
}

test "a drag that comes back to its print chooses nothing, and Enter then checks the word" {
  picture = known_field("twelfth").open()
  tab = picture.tab
  type_letters(tab, "dove")
  tab.focus("Mornings")
  (x, y) = picture.place('m')
  tab.finger_down(css("#marks"), x, y)
  for across in [60.0, 0.0] { tab.finger_move(css("#marks"), x + across, y) }
  tab.finger_up()
  expect chosen_trail(tab) == 1 and first_hop(tab) == "3.58 left, 4.61 up"
  tab.press("enter")
  expect patterns(tab)[0] == "DOVE"
}

test "while closer, a drag slides as far as the whole field showed, and no further" {
  set_time_limit(240s)
  picture = known_field("twelfth").open()
  tab = picture.tab
  tab.resize(320, 568, pixel_ratio: 2.0)
  for _ in 0..4 { tab.click("Closer") }
  (x, y) = middle_of(tab)
  drag(tab, (x, y), (x - 48.0, y), is_touch: true)
  expect has_prints_on(Picture { ..picture, scale: 3.0, slid: (0.05, 0.0) }, "dove")
  third = 1.0 / 3.0
  for (right, down) in [(1.0, 1.0), (-1.0, 1.0), (-1.0, -1.0), (1.0, -1.0)] {
    for _ in 0..5 { drag(tab, (x, y), (x - 150.0 * right, y - 110.0 * down)) }
    expect first_hop(tab) == "3.58 left, 4.61 up" and chosen_trail(tab) == 1

    // DOVE has no prints in the corners, so this comes back by a known distance to find one.
    back = ((third * right - 0.1) * 1.5 * x, (third * down - 0.1) * 1.5 * y)
    for _ in 0..4 { drag(tab, (x, y), (x + back.0, y + back.1)) }
    expect has_prints_on(Picture { ..picture, scale: 3.0, slid: (0.1, 0.1) }, "dove")
  }

  answer(tab, "dove")
  wait(4s)
  expect tab.is_disabled("Further") and swept_keys(picture) == "deov"
}

test "on the first morning a drag does nothing, and the wheel goes closer about the pointer" {
  set_time_limit(120s)
  picture = Picture { ..known_field("first").open(), has_story: true }
  tab = picture.tab
  drag(tab, picture.place('l'), picture.place('c'))
  expect shallow_prints(picture) == "nosw" and chosen_trail(tab) == 1
  for pixels in [-30.0, -70.0, 55.0, 45.0] { roll_over(tab, "#marks", pixels) }
  expect tab.is_disabled("Further")
  for _ in 0..9 { roll_over(tab, ".story", -100.0) }

  // The story is an eighth of the way down, so the view has gone up by a quarter, above the prints.
  press_times(tab, "shift+down", 9)
  closer = Picture { ..picture, scale: 3.0, slid: (0.0, -0.25 + 0.3) }
  expect tab.is_disabled("Closer") and has_prints_on(closer, "snow")
  closer.click('h')
  expect chosen_trail(tab) == 3 and tab.is_disabled("Closer")
  picture.choose(1)
  tab.click("Hint")
  wait(1s)
  expect tab.is_disabled("Further") and swept_keys(picture) == "s"
}

test "a pinch gives any size about the fingers, and neither turns nor chooses" {
  set_time_limit(120s)
  picture = known_field("twelfth").open()
  tab = picture.tab
  ((x, y), (middle_x, middle_y)) = (picture.place('m'), middle_of(tab))
  for (finger, side) in [(1, -1.0), (2, 1.0)] {
    tab.finger_down(css("#marks"), x + side * 20.0, y, finger: finger)
  }

  for (finger, side) in [(1, -1.0), (2, 1.0)] {
    tab.finger_move(css("#marks"), x + side * 34.0, y, finger: finger)
  }

  for finger in [1, 2] { tab.finger_up(finger: finger) }
  wait(400ms)
  share = (1.0 - 1.0 / 1.7) / 2.0
  slid = ((x - middle_x) / middle_x * share, (y - middle_y) / middle_y * share)
  expect has_prints_on(Picture { ..picture, scale: 1.7, slid }, "dove")

  // The finger that's left goes on, once the whole field is back.
  for (finger, side) in [(1, -1.0), (2, 1.0)] {
    tab.finger_down(css("#marks"), x + side * 100.0, y, finger: finger)
  }

  tab.finger_move(css("#marks"), x - 40.0, y, finger: 2)
  tab.finger_up(finger: 2)
  tab.finger_move(css("#marks"), x, y + 200.0)
  tab.finger_up()
  expect tab.is_disabled("Further")
  expect first_hop(tab) == "3.58 left, 4.61 up" and chosen_trail(tab) == 1
}

test "a field that's finished while turned and closer comes upright and whole, and stays there" {
  set_time_limit(120s)
  tab = known_field("sixth").open().tab
  for word in ["guava", "apple"] { answer(tab, word) }
  for key in [".", "+"] { press_times(tab, key, 3) }
  answer(tab, "acorn")
  wait(8s)
  for key in [".", "+", "shift+left"] { tab.press(key) }
  drag(tab, (100.0, 100.0), (600.0, 100.0))
  roll_over(tab, "#marks", -300.0)
  expect swept_keys(Picture { tab, letters: "qpzmguavaappleacorn", buttons: 0 }) == "aceglnopruv"
}
