import test_tabs { BrowserTab, TestColor, css, role, wait }
import ./helpers/fields { known_field }
import ./helpers/grid_lines { has_grid_on, has_no_grid }
import ./helpers/page {
  answer, open_game, open_morning, open_save, patterns, press_grid, reply, slots, type_letters,
}
import ./helpers/picture { Picture }
import ./helpers/pixels { deep_prints, has_prints_on }
import ./helpers/saves { save_from_before_the_grid, saved_progress, saved_turns }
import ./helpers/windows { smallest_windows }

with test_tabs

fn is_pressed(tab: BrowserTab) -> Bool {
  pressed = tab.attribute(role(:button, "Grid"), "aria-pressed") else panic("it doesn't say")
  pressed == "true"
}

// The pixels along a slanting line, which crosses the trails and several of the grid's lines.
fn cross_section(tab: BrowserTab) -> List<TestColor> {
  List.filled_by(300, step => tab.color_at(css("#marks"), 60.0 + F64(step), 270.0 + F64(step)))
}

test "a newcomer has no grid, and the button shows one and then puts the picture back" {
  set_time_limit(120s)
  picture = known_field("first").open()
  tab = picture.tab
  before = cross_section(tab)
  expect has_no_grid(tab) and not is_pressed(tab)
  press_grid(tab)
  expect has_grid_on(picture, 's') and not has_no_grid(tab) and is_pressed(tab)
  expect cross_section(tab) != before
  press_grid(tab)
  expect cross_section(tab) == before and not is_pressed(tab)
}

test "the grid costs no star, follows the trails, and is away only while the field is finished" {
  set_time_limit(120s)
  picture = known_field("first").open()
  tab = picture.tab
  type_letters(tab, "sn")
  press_grid(tab)
  answer(tab, "ow")

  // The robin is still hopping along SNOW.
  wait(400ms)
  expect patterns(tab)[0] == "SNOW" and has_grid_on(picture, 'w')
  for word in ["wind", "chill"] { answer(tab, word) }
  wait(400ms)
  expect tab.count(css(".awards .won")) == 3 and has_no_grid(tab)
  tab.click("Fresh snow")
  wait(400ms)
  expect is_pressed(tab) and not has_no_grid(tab)
}

test "the choice holds through a reload, and for another morning" {
  set_time_limit(120s)
  picture = known_field("first").open()
  tab = picture.tab
  press_grid(tab)
  tab.reload()
  wait(400ms)
  expect has_grid_on(picture, 's') and is_pressed(tab)
  tab.click("Mornings")
  tab.click("Morning 2, Animals, 0 stars")
  wait(400ms)
  llama = known_field("second").shown_in(tab)
  expect has_grid_on(llama, 'l') and deep_prints(llama) == "l"
  press_grid(tab)
  tab.reload()
  wait(400ms)
  expect has_no_grid(tab) and not is_pressed(tab)
}

test "a save from before the grid opens with its answer, and no grid" {
  set_time_limit(120s)
  tab = open_save(save_from_before_the_grid)
  expect patterns(tab)[0] == "PETAL" and has_no_grid(tab) and not is_pressed(tab)
}

test "the button leaves the letters, the reply, the trail, the view and the save alone" {
  set_time_limit(120s)
  picture = known_field("twelfth").open()
  tab = picture.tab
  picture.choose(3)
  answer(tab, "robin")
  for key in [".", ".", "+"] { tab.press(key) }
  saves = (saved_progress(tab), saved_turns(tab))
  for _ in 0..2 {
    press_grid(tab)
    expect slots(tab) == "ROBIN" and reply(tab) == "ROBIN would leave a different trail."
    expect has_prints_on(Picture { ..picture, degrees: -108.0, scale: 1.5 }, "per")
    expect (saved_progress(tab), saved_turns(tab)) == saves
  }
}

test "Enter checks the word after a click or a tap on the button" {
  is_touch = each(false, true)
  tab = open_morning("first", has_touch: is_touch)
  type_letters(tab, "snow")
  if is_touch { tab.tap("Grid") } else { tab.click("Grid") }
  tab.press("enter")
  expect patterns(tab)[0] == "SNOW" and is_pressed(tab)
}

test "Tab reaches the button, and Space or Enter then presses it, without checking the word" {
  tab = open_game()
  type_letters(tab, "snow")
  tab.press("tab")
  key = each("space", "enter")
  for is_on in [true, false] {
    expect tab.is_focused("Grid")
    tab.press(key)
    expect is_pressed(tab) == is_on and patterns(tab)[0] == "••••"
  }
}

test "two tabs share the choice, and it leaves the other's reply, view and move alone" {
  set_time_limit(120s)
  (first, second) = (open_game(), open_game())
  answer(second, "snap")
  second.press("+")
  press_grid(first)
  expect is_pressed(second) and second.is_enabled("Further")
  expect reply(second) == "SNAP would leave a different trail."

  // Each acts before it has had a frame in which to draw the other's change.
  answer(second, "snow")
  press_grid(first)
  for tab in [first, second] { expect patterns(tab)[0] == "SNOW" and not is_pressed(tab) }
}

test "a choice that can't be read is off, and the button works when storage is full" {
  tab = open_game()
  tab.store(:local, "has_grid", "maybe")
  tab.reload()
  expect not is_pressed(tab)
  tab.set_storage_full(true)
  press_grid(tab)
  expect is_pressed(tab)
}

// Prints and tags are all on the canvas, so a button that's off it covers none.
test "on the smallest phones, the button is big enough, off the field, and in sight with the rest" {
  set_time_limit(120s)
  tab = open_morning("twelfth", has_touch: each(false, true))
  answer(tab, "dove")
  press_grid(tab)
  for (width, height) in smallest_windows {
    tab.resize(width, height)
    boxes = tab.bounding_boxes(css(".view-buttons button, .actions button"))
    expect boxes.size == 8
    for box in boxes {
      expect 0.0 <= box.x <= F64(width) - box.width and 0.0 <= box.y <= F64(height) - box.height
    }

    button = tab.bounding_box("Grid")
    expect button.width >= 30.0 and button.height >= 30.0
    expect not button.overlaps(tab.bounding_box(css("#marks")))
    expect not tab.overflows_horizontally(css("html, .actions button"))
  }
}
