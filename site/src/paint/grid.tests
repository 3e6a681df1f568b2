import test_tabs { TestColor, css, wait }
import ../helpers/colors { cream, is_about, line_blue }
import ../helpers/fields { first_fields, known_field }
import ../helpers/grid_lines { has_grid_on, line_ends }
import ../helpers/page { answer, drag, press_grid, press_times, type_letters }
import ../helpers/picture { Picture }
import ../helpers/pixels { color_at, color_on_key, has_prints_on, ruler_ends }

with test_tabs

// Whether a line comes into a print from above or below it, and whether one comes from either side.
// Those are the keyboard's ways, and an arrow or a tag may hide one side.
fn lines_into(picture: Picture, letter: u8) -> (Bool, Bool) {
  (
    [-0.45, 0.45].any(far => is_line(color_on_key(picture, letter, 0.0, far))),
    [-0.45, 0.45].any(far => is_line(color_on_key(picture, letter, far, 0.0))),
  )
}

fn is_line(color: TestColor) -> Bool {
  25 <= color.a <= 70 and is_about(TestColor { ..color, a: 255 }, line_blue)
}

test "the lines cross on the chosen trail's first print, and its others can be counted from there" {
  set_time_limit(120s)
  picture = known_field("first").open()
  press_grid(picture.tab)
  expect lines_into(picture, 's') == (true, true) and lines_into(picture, 'n') == (false, true)
  for dx in [-0.5, 0.5] { expect is_line(color_at(picture, 'n', dx: dx, dy: 0.6)) }
  picture.choose(2)
  expect has_grid_on(picture, 'w') and not has_grid_on(picture, 's')
  expect lines_into(picture, 'w') == (true, true) and lines_into(picture, 'i') == (true, true)
  expect lines_into(picture, 'd') == (false, true)
  expect is_line(color_at(picture, 'd', dx: -0.25, dy: 1.5))
}

test "the grid goes to a solved trail too" {
  set_time_limit(120s)
  picture = known_field("first").open()
  press_grid(picture.tab)
  answer(picture.tab, "snow")
  picture.choose(1)
  expect has_grid_on(picture, 's') and not has_grid_on(picture, 'w')
}

test "the squares grow with the ruler, and slide with the field as far as it goes" {
  set_time_limit(120s)
  whole = known_field("third").open()
  tab = whole.tab
  press_grid(tab)
  for _ in 0..2 { tab.click("Closer") }
  wait(400ms)
  closer = Picture { ..whole, scale: 2.0 }
  (first, last) = ruler_ends(tab)
  expect F64(last - first).is_near(2.0 * whole.key_size(), 2.0) and has_grid_on(closer, 's')

  drag(tab, (20.0, 400.0), (820.0, 400.0))
  at_stove = Picture { ..closer, slid: (-0.25, 0.0) }
  expect has_prints_on(at_stove, "s") and lines_into(at_stove, 's') == (true, true)
  for (right, down) in [(1.0, 1.0), (-1.0, 1.0), (-1.0, -1.0), (1.0, -1.0)] {
    for _ in 0..3 {
      drag(tab, (400.0, 400.0), (400.0 - 350.0 * right, 400.0 - 350.0 * down))
    }

    expect has_grid_on(Picture { ..closer, slid: (0.25 * right, 0.25 * down) }, 's')
  }
}

test "the lines run along the uncovered keys at any turn, and none shows on a key" {
  set_time_limit(120s)
  picture = known_field("tenth").open()
  tab = picture.tab
  answer(tab, "night")
  wait(4s)
  press_grid(tab)
  for (label, presses, degrees) in [
    ("", 0, -145.0), ("Turn right", 3, -130.0), ("Upright", 1, 0.0),
  ] {
    for _ in 0..presses { tab.click(label) }
    wait(400ms)
    turned = Picture { ..picture, degrees }
    expect has_grid_on(turned, 'e', degrees: degrees)
    expect lines_into(turned, 'p') == (true, true)

    // Lines from E run under the middle of T, and under N a quarter of a key from its middle.
    for (letter, right, down) in [("t", 0.3, 0.0), ("n", 0.25, 0.25)] {
      expect color_on_key(turned, letter[0], right, down) == cream
    }
  }

  upright = Picture { ..picture, degrees: 0.0 }
  expect lines_into(upright, 'c') == (false, true)
  expect is_line(color_at(upright, 'c', dx: 0.25, dy: 1.5))
}

test "the grid is level however the view is turned, until a hint gives the angle away" {
  set_time_limit(120s)
  picture = known_field("sixth").open()
  tab = picture.tab
  press_grid(tab)
  expect has_grid_on(picture, 'g')
  press_times(tab, ".", 4)
  turned = Picture { ..picture, degrees: 52.0 }
  expect has_grid_on(turned, 'g') and tab.is_visible("Angle unknown")
  tab.click("Hint")
  wait(1s)
  expect has_grid_on(turned, 'g', degrees: 52.0) and not has_grid_on(turned, 'g')
}

fn darkness(color: TestColor) -> F64 { F64((255 - color.g) * color.a) }

// Whichever way a print faces, one of these two cuts goes through a toe.
fn darkest_in_print(picture: Picture, letter: u8) -> F64 {
  var darkest = 0.0
  for step in -15..=15 {
    for (dx, dy) in [(F64(step) / 100.0, 0.0), (0.0, F64(step) / 100.0)] {
      darkest = max(darkest, darkness(color_at(picture, letter, dx: dx, dy: dy)))
    }
  }

  darkest
}

test "the grid changes nothing that's solid, and is fainter than the faintest print" {
  set_time_limit(120s)
  picture = known_field("first").open()
  type_letters(picture.tab, "sn")
  wait(400ms)

  // The lines through S pass under its print, its ring, its letter, its number and its arrow.
  steps = List.filled_by(81, step => F64(step - 40) / 50.0)
  offsets = steps.flat_map(far => [(far, 0.0), (0.0, far)])
  before = offsets.map(((dx, dy)) => color_at(picture, 's', dx: dx, dy: dy))
  prints = "cdhi".bytes.map(letter => darkest_in_print(picture, letter))
  press_grid(picture.tab)
  expect before.count(color => color.a == 255) > 40 and before.count(color => color.a == 0) > 20
  for at, (dx, dy) in offsets {
    after = color_at(picture, 's', dx: dx, dy: dy)
    if before[at].a == 255 { expect after == before[at] }
    if before[at].a == 0 {
      expect is_line(after) and prints.all(print => darkness(after) < 0.6 * print)
    }
  }
}

test "on every morning, the lines stand out from the snow all round the field" {
  set_time_limit(120s)
  known = each(first_fields)
  picture = known.open()
  press_grid(picture.tab)
  ends = line_ends(picture, known.trails[0], 0.0, 0.0)
  expect ends.size > 20
  for (x, y) in ends {
    (line, snow) =
      (picture.tab.color_at(css("#marks"), x, y), picture.tab.color_at(css("#snow"), x, y))
    shades_darker = (snow.g - line.g) * line.a / 255
    expect line.a > 70 or shades_darker >= 14
  }
}
