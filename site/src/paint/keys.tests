import test_tabs { TestColor, css, wait }
import ../helpers/colors { inks, is_ink }
import ../helpers/fields { KnownField, known_field, other_turns }
import ../helpers/page { answer }
import ../helpers/picture { Picture }
import ../helpers/pixels {
  color_at, color_on_key, deep_prints, letters_of, shallow_prints, swept_keys,
}
import ../helpers/reader { capitals }

with test_tabs

// Another trail's faint wing marks may tint it.
fn is_tan(color: TestColor) -> Bool { color.a == 255 and 185 < color.r < 210 and color.b < 160 }

test "a solved word's keys appear under its prints, and the next trail's prints lie on them" {
  picture = known_field("first").open()
  expect swept_keys(picture) == ""
  answer(picture.tab, "snow")
  wait(4s)
  expect swept_keys(picture) == "nosw"
  expect shallow_prints(picture) == "dinw"
}

test "on a turned morning the prints and the swept keys are turned together" {
  picture = known_field("sixth").open()
  expect shallow_prints(picture) == "aguv"
  answer(picture.tab, "guava")
  wait(4s)
  expect swept_keys(picture) == "aguv"
  expect shallow_prints(picture) == "ael" and deep_prints(picture) == "p"
}

test "at any turn, a solved word uncovers just its own keys, and they lie at the keyboard's angle" {
  set_time_limit(120s)
  last_mornings = ["ninth", "tenth", "eleventh", "twelfth"].map(name => known_field(name))
  known = each(last_mornings + other_turns)
  picture = known.open()
  word = known.landed()[0]
  picture.tab.set_reduced_motion(true)
  answer(picture.tab, word)
  picture.choose(1)
  expect swept_keys(picture) == letters_of(word)

  // A key's cap has a darker lip on the side that's nearest the space bar. Arrows and tags may
  // cover parts of it.
  for letter in word.bytes {
    lip = [-0.3, -0.15, 0.0, 0.15, 0.3].map(right => color_on_key(picture, letter, right, 0.385))
    expect lip.any(is_tan)
  }
}

// The letters are a dark purple, and the prints and the holes in the snow are blue.
fn is_lettering(color: TestColor) -> Bool { color.g < color.r < 110 and color.b < 130 }

// What's written on these letters' keys, read the way up that they lie. A letter that has made way
// for a print is smaller, and in the top left corner.
fn read_keys(picture: Picture, letters: Str, is_trodden: Bool = false) -> Text {
  (middle, step) = if is_trodden { (-0.22, 0.0175) } else { (0.0, 0.025) }
  (key, angle) = (picture.key_size(), picture.degrees.to_radians())
  var writing = ""
  for letter in letters.bytes {
    (x, y) = picture.place(letter)
    writing.add(capitals.read(21, 19, (column, row) => {
      right = key * (middle + step * F64(column - 10))
      down = key * (middle + step * F64(row - 9))
      (dx, dy) =
        (right * angle.cos() - down * angle.sin(), right * angle.sin() + down * angle.cos())
      is_lettering(picture.tab.color_at(css("#marks"), x + dx, y + dy))
    }))
  }

  writing
}

test "swept keys show their own letters, and an arrow shows which way a hop goes" {
  picture = known_field("first").open()

  // The hop from O to W bows to its left, which is down the screen.
  expect color_at(picture, 'w', dx: 3.5, dy: 0.6) == inks[0]
  expect color_at(picture, 'w', dx: 3.5, dy: -0.6).a == 0

  answer(picture.tab, "snow")
  wait(4s)

  // In any font, an S has a stroke near its middle, and an O doesn't.
  middle = [-0.08, -0.04, 0.0, 0.04]
  expect middle.any(dy => is_ink(color_at(picture, 's', dy: dy)))
  expect not middle.any(dy => is_ink(color_at(picture, 'o', dy: dy)))
}

test "a swept key's letter makes way for a print, and not for a letter that's missing" {
  picture = known_field("third").open()
  answer(picture.tab, "stove")
  wait(4s)

  // LADLE has a print on E, but the robin flew off before the E of COOKIE.
  corner = [-0.32, -0.29, -0.26, -0.23]
  expect corner.any(dx => is_ink(color_at(picture, 'e', dx: dx, dy: -0.26)))
  picture.choose(3)
  expect not corner.any(dx => is_ink(color_at(picture, 'e', dx: dx, dy: -0.26)))
}

test "the keys that LLAMA sweeps read L, A and M" {
  set_time_limit(120s)
  picture = known_field("second").open_sharply()
  picture.tab.set_reduced_motion(true)
  answer(picture.tab, "llama")
  picture.choose(1)
  expect read_keys(picture, "lam") == "LAM"
}

test "each of the 26 keys shows its own letter, once a finished field is blown clear" {
  set_time_limit(120s)
  tab = known_field("second").open_sharply().tab
  tab.set_reduced_motion(true)
  for word in ["llama", "weasel", "wolf"] { answer(tab, word) }
  wait(400ms)
  row = each("QWERTYUIOP", "ASDFGHJKL", "ZXCVBNM")
  expect read_keys(Picture { tab, letters: "qpzm" }, row.lower_ascii()) == row
}

// Between them, these trails have a print on each of the 26 keys.
test "on a turned keyboard, a key shows its own letter beside a print, and without one" {
  set_time_limit(120s)
  (morning, snowfall, degrees, trails, wanted) = each(
    ("eighth", 34, 71, "harp fiddle violin wal-tz", "hpfdva"),
    ("ninth", 47, 87, "journey postcard holid-ay backp-ack", "jounybk"),
    ("tenth", 25, -162, "earth galaxy clo-ud plan-et", "rtexlc"),
    ("eleventh", 77, -26, "quest wiz-ard mag-ic prin-ce", "qswizmg"),
  )
  known = KnownField { morning, snowfall, degrees, trails }
  picture = known.open_sharply()
  picture.tab.set_reduced_motion(true)
  for at, landed in known.landed() {
    picture.choose(at + 1)
    while not picture.tab.is_disabled("Hint") { picture.tab.click("Hint") }
    wait(400ms)
    letters = wanted.bytes.filter(letter => landed.has(letter)).utf8_lossy()
    expect read_keys(picture, letters, is_trodden: true) == letters.upper_ascii()
  }

  // The last trail has no print on the first of them.
  expect read_keys(picture, wanted[..1]) == wanted[..1].upper_ascii()
}

test "after Upright, NIGHT's keys read the right way up" {
  set_time_limit(120s)
  picture = known_field("tenth").open_sharply()
  picture.tab.set_reduced_motion(true)
  answer(picture.tab, "night")
  picture.tab.click("Upright")
  picture.choose(3)
  expect read_keys(Picture { ..picture, degrees: 0.0 }, "night") == "NIGHT"
}
