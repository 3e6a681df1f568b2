import test_tabs { TestColor, css, wait }
import ../helpers/colors { is_ink }
import ../helpers/fields { KnownField, known_field }
import ../helpers/page { press_times, type_letters }
import ../helpers/picture { Picture }
import ../helpers/pixels { color_at, letters_where }

with test_tabs

fn on_a_small_phone(take picture: Picture, trail: Int) -> Picture {
  picture.tab.set_reduced_motion(true)
  picture.tab.resize(320, 568, pixel_ratio: 2.0)
  picture.choose(trail)
  picture
}

fn Picture.retype(self, letters: Str) {
  @tab.press("escape")
  type_letters(@tab, letters)
  wait(400ms)
}

fn is_pale(color: TestColor) -> Bool { color.a < 30 or (color.r > 200 and color.g > 200) }

// Ink is a #, something pale is a dot, and anything else is a question mark.
fn Picture.shades_round(self, x: F64, y: F64) -> Text {
  (radius, box) = (0.38 * @key_size(), @tab.bounding_box(css("#marks")))
  var shades = ""
  for degrees in -90..270 by 5 {
    angle = F64(degrees).to_radians()
    (across, down) = (x + radius * angle.cos(), y + radius * angle.sin())
    if not (0.0 < across < box.width and 0.0 < down < box.height) {
      shades.add("?")
      continue
    }

    color = @tab.color_at(css("#marks"), across, down)
    shades.add(if is_ink(color) { "#" } else if is_pale(color) { "." } else { "?" })
  }

  shades
}

// A gap is pale for 20° or more, with ink on both sides, which a tag that lies over a ring isn't.
fn Picture.look_of_ring(self, x: F64, y: F64) -> Text {
  shades = @shades_round(x, y)
  between = shades.replace("#?", "##").replace("?#", "##").split('#').list()
  gaps = between.count(run => run.size >= 4 and not run.has('?'))
  if shades.bytes.count(shade => shade == '#') < 12 { return "missing" }
  if gaps == 0 { "whole" } else if gaps >= 2 { "broken" } else { "unclear: {shades}" }
}

// How the ring for each of these letters looks, when the first of them is on the `start` key's
// print, and they're turned about it by `turn` radians.
fn Picture.rings(self, letters: Str, start: u8, turn: F64 = 0.0) -> List<Text> {
  letters.bytes.map(letter => {
    (dx, dy) = @hop(letters[0], letter)
    (x, y) =
      @place(start, dx: dx * turn.cos() - dy * turn.sin(), dy: dx * turn.sin() + dy * turn.cos())
    @look_of_ring(x, y)
  })
}

fn Picture.heading(self, from: u8, to: u8) -> F64 { @hop(from, to).1.atan2(@hop(from, to).0) }

fn expect_angel_to_miss_couch(picture: Picture) {
  picture.retype("angel")
  turn = picture.heading('c', 'o') - picture.heading('a', 'n')
  expect picture.rings("ang", 'c', turn: turn) == ["whole", "broken", "broken"]
  picture.retype("couch")
  expect picture.rings("cou", 'c') == ["whole", "whole", "whole"]
}

test "the rings for typed letters go from the first print, and ring the prints that they reach" {
  picture = known_field("first").open()
  type_letters(picture.tab, "sni")
  wait(400ms)
  expect letters_where(picture, -0.38, 0.0, is_ink) == "ins"
  expect picture.tab.count(css(".typed-hops line")) == 2

  // D, M and P are each one key to the right of S, N and O.
  for _ in 0..3 { picture.tab.press("backspace") }
  type_letters(picture.tab, "dmp")
  wait(400ms)
  expect letters_where(picture, -0.38, 0.0, is_ink) == "nos"
}

test "a doubled letter has a second ring" {
  picture = known_field("first").open()
  picture.choose(3)
  type_letters(picture.tab, "chill")
  wait(400ms)
  expect letters_where(picture, 0.44, 0.0, is_ink) == "l"
}

test "the rings don't give away a turned keyboard's angle, until a key does" {
  picture = known_field("sixth").open()

  // U to G is as long as G to U, which is this trail's first hop, but goes the other way.
  type_letters(picture.tab, "ug")
  wait(400ms)
  expect letters_where(picture, -0.38, 0.0, is_ink) == "gu"
  picture.tab.click("Hint")
  wait(1s)
  expect not is_ink(color_at(picture, 'u', dx: -0.38))
}

test "a ring that's 0.03 of a key off is broken on the smallest phone, turned or closer" {
  set_time_limit(120s)
  known = KnownField {
    morning: "seventh",
    snowfall: 10,
    degrees: -28,
    trails: "curtain chimney cou-ch",
  }

  picture = on_a_small_phone(known.open(), 3)
  expect_angel_to_miss_couch(picture)
  press_times(picture.tab, ".", 6)
  expect_angel_to_miss_couch(Picture { ..picture, degrees: 2.0 })
  press_times(picture.tab, ",", 6)
  press_times(picture.tab, "=", 1)
  press_times(picture.tab, "shift+right", 1)
  expect_angel_to_miss_couch(Picture { ..picture, scale: 1.5, slid: (0.1 / 1.5, 0.0) })
}

test "COLD's first ring is whole on SNOW's trail, and the others are broken" {
  picture = Picture { ..known_field("first").open(), has_story: true }
  picture.retype("cold")
  expect picture.rings("cold", 's') == ["whole", "broken", "broken", "broken"]
}

test "a ring has to be on the print with its own number, and a doubled one with both" {
  set_time_limit(120s)
  picture = on_a_small_phone(known_field("fourth").open(), 3)
  for (typed, keys) in [("w", "w"), ("we", "we"), ("wee", "we"), ("weed", "wed")] {
    picture.retype(typed)
    expect picture.rings(keys, 'w') == List<Text>.filled(keys.size, "whole")
  }

  picture.retype("wed")
  expect picture.rings("wed", 'w') == ["whole", "whole", "broken"]
  picture.retype("ww")
  expect picture.rings("w", 'w') == ["broken"]
}

test "no ring is broken for a word's missing letters" {
  set_time_limit(120s)
  picture = known_field("fourth").open()
  picture.choose(4)
  for word in ["spade", "spark"] {
    picture.retype(word)
    expect picture.rings(word, 's') == ["whole", "whole", "whole", "missing", "missing"]
  }
}

test "a whole ring doesn't fill the gaps of a broken one on the same key, whichever came first" {
  set_time_limit(120s)
  picture = on_a_small_phone(Picture { ..known_field("first").open(), has_story: true }, 1)
  picture.retype("sns")
  expect picture.rings("sn", 's') == ["broken", "whole"]
  picture.retype("swow")
  expect picture.rings("swo", 's') == ["whole", "broken", "whole"]
}
