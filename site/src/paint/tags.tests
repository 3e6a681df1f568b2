import test_tabs { TestColor, css, wait }
import ../helpers/colors { deep_blue, inks, is_about, shallow_blue, white }
import ../helpers/fields { KnownField, known_field }
import ../helpers/page { answer, choose_trail, drag }
import ../helpers/picture { Picture }
import ../helpers/pixels { color_at, color_on_key }
import ../helpers/reader { Chart, capitals, figures }
import ../viewpoint { Viewpoint }

fn height_of_tags(picture: Picture) -> F64 { (picture.key_size() * 0.26).clamp(15.0, 22.0) }

// What's written in this ink on a pill, whose middle is stretched so far to either side.
fn read_pill(picture: Picture, chart: Chart, middle: Vector, stretch: F64, ink: TestColor) -> Text {
  height = height_of_tags(picture)
  (across, down) =
    ((2.0 * stretch + 0.7 * height).to_int_clamped(), (0.8 * height).to_int_clamped())
  chart.read(2 * across, 2 * down, (column, row) => {
    (dx, dy) = (F64(column - across) / 2.0, F64(row - down) / 2.0)
    if max(dx.abs() - stretch, 0.0).hypot(dy) > 0.44 * height { return false }
    color = picture.tab.color_at(css("#marks"), middle.x + dx, middle.y + dy)
    color.a == 255
      and [color.r - ink.r, color.g - ink.g, color.b - ink.b].all(gap => gap.abs() < 60)
  })
}

// The count that's written in this ink beside a letter's print, so many degrees clockwise from its
// right.
fn count_beside(picture: Picture, letter: u8, ink: TestColor, degrees: F64 = -45.0) -> Text {
  (x, y) = picture.place(letter)
  height = height_of_tags(picture)
  way = Vector.toward(degrees.to_radians()) * (0.3 * picture.key_size() + 0.55 * height)
  read_pill(picture, figures, Vector { x: x + 0.275 * height, y } + way, 0.275 * height, ink)
}

fn number_below(picture: Picture, letter: u8) -> Text {
  (x, y) = picture.place(letter, dy: 0.3)
  read_pill(picture, figures, Vector { x, y: y + 0.55 * height_of_tags(picture) }, 0.0, white)
}

// Every tag of a field that's untouched, in order. Only their places come from the page's own code.
fn read_tags(known: KnownField, chosen: Int) -> List<Text> {
  picture = known.open_sharply()
  picture.choose(chosen + 1)
  box = picture.tab.bounding_box(css("#marks"))
  puzzle = known.puzzle()
  camera = Viewpoint {}.camera(puzzle, Vector { x: box.width, y: box.height })
  tags_on(puzzle.field, chosen, camera).map(tag => {
    ink = if tag.index == chosen { white } else { inks[tag.index] }
    read_pill(picture, figures, tag.patch.middle, tag.patch.stretch, ink)
  })
}

test "an interrupted trail has a tag for its missing letters, chosen or not, until it's solved"
    with test_tabs {
  picture = known_field("third").open()
  expect color_at(picture, 'k', dx: 0.39, dy: -0.39) == white
  choose_trail(picture.tab, 3)
  wait(400ms)

  // It makes way for the arrowhead of the hop from O to K.
  expect color_at(picture, 'k', dx: 0.5, dy: 0.01) == inks[2]
  answer(picture.tab, "cookie")
  wait(4s)
  for (dx, dy) in [(0.39, -0.39), (0.5, 0.01)] {
    expect not [white, inks[2]].has(color_at(picture, 'k', dx: dx, dy: dy))
  }
}

test "each interrupted trail's tag has its own count, whichever trail is chosen" with test_tabs {
  set_time_limit(120s)
  picture = known_field("eleventh").open_sharply()
  for chosen in [0, 1, 3] {
    picture.choose(chosen + 1)
    for (at, letter, count) in [(1, 'a', 2), (2, 'n', 2), (3, 'c', 3)] {
      expect count_beside(picture, u8(letter), if at == chosen { white } else { inks[at] })
        == "+{count}"
    }
  }
}

test "the largest count is shown, and stays while hints tell its letters" with test_tabs {
  set_time_limit(120s)
  trails = "queen thr-one treasu-re prin-cess"
  picture = KnownField { morning: "eleventh", snowfall: 6, degrees: -106, trails }.open_sharply()
  expect count_beside(picture, 'n', inks[3]) == "+4"
  picture.choose(4)
  for _ in 0..6 { picture.tab.click("Hint") }
  wait(2s)
  expect count_beside(picture, 'n', white) == "+4"
}

test "two trails that end on one key both show their counts" with test_tabs {
  set_time_limit(120s)
  trails = "wren eagle parr-ot ostr-ich fin-ch"
  picture = KnownField { morning: "twelfth", snowfall: 2, degrees: 93, trails }.open_sharply()
  expect count_beside(picture, 'r', inks[2]) == "+2"
  expect count_beside(picture, 'r', inks[3], degrees: 15.0) == "+3"

  // Once the first is solved, its count goes, and the second keeps clear of the letter on the key.
  picture.choose(3)
  answer(picture.tab, "parrot")
  wait(4s)
  expect count_beside(picture, 'r', white, degrees: 15.0) == "+3"
  expect count_beside(picture, 'r', inks[2]) == ""
}

test "the chosen trail's prints are numbered in order, on a turned keyboard too" with test_tabs {
  set_time_limit(120s)
  picture = each(known_field("first"), known_field("twelfth")).open_sharply()
  expect picture.letters.bytes[..4].map(letter => number_below(picture, letter))
    == ["1", "2", "3", "4"]
}

test "the longest trail's prints have each of the numbers up to 8" with test_tabs {
  set_time_limit(120s)
  trails = "starling feather phea-sant blue-bird warbl-er"
  known = KnownField { morning: "twelfth", snowfall: 231, degrees: -102, trails }
  expect read_tags(known, 0) == ["1", "2", "3", "4", "5", "6", "7", "8", "+4", "+4", "+2"]
}

// The reader skips spaces, which ../tags.tests checks.
test "a deep print's numbers have a comma between them, and only the count has a plus sign"
    with test_tabs {
  set_time_limit(120s)
  expect read_tags(known_field("seventh"), 2) == ["1", "2", "3,4", "+2"]
}

// What's written on the ring round the first print of CHILL, which has no tag above it.
fn first_ring(picture: Picture, stretch: F64) -> Text {
  wait(400ms)
  (x, y) = picture.place('c', dy: -0.38)
  read_pill(picture, capitals, Vector { x, y: y - 0.3 * height_of_tags(picture) }, stretch, white)
}

test "a ring shows the letter that was typed, and a doubled one twice" with test_tabs {
  set_time_limit(120s)
  picture = known_field("first").open_sharply()
  picture.choose(3)
  for letter in each("qwertyuiop", "asdfghjkl", "zxcvbnm").chars {
    picture.tab.press("escape")
    picture.tab.press("{letter}")
    expect first_ring(picture, 1.1) == "{letter}".upper_ascii()
    if letter == 'l' {
      picture.tab.press("l")
      expect first_ring(picture, 8.8) == "LL"
    }
  }
}

test "on a phone, all three counts can be read at each end of the closest view" with test_tabs {
  set_time_limit(120s)
  picture = Picture { ..known_field("twelfth").open(), scale: 3.0 }
  picture.tab.resize(320, 568, pixel_ratio: 2.0)
  (puzzle, size) = (known_field("twelfth").puzzle(), Vector { x: 320.0, y: 242.0 })
  var viewpoint = Viewpoint {}
  for _ in 0..4 {
    picture.tab.click("Closer")
    viewpoint = viewpoint.after(:closer, puzzle, size)
  }

  for (right, down) in [(1.0, 0.0), (0.0, 1.0), (-1.0, 0.0), (0.0, -1.0)] {
    for _ in 0..5 {
      drag(picture.tab, (160.0, 120.0), (160.0 - 150.0 * right, 120.0 - 110.0 * down))
    }

    viewpoint = viewpoint.after(:slide(20.0 * right, 20.0 * down), puzzle, size)
    counts =
      tags_on(puzzle.field, 0, viewpoint.camera(puzzle, size)).filter(tag => tag.kind == :count)
    expect counts.map(
      tag => read_pill(picture, figures, tag.patch.middle, tag.patch.stretch, inks[tag.index])
    ) == ["+2", "+2", "+2"]
  }
}

test "the missing letters get no numbers, which would give away their keys" with test_tabs {
  picture = known_field("third").open()
  picture.choose(3)

  // These are the letters of COOKIE. A number may be to either side, and the hop to O passes just
  // under the places that are read beside I.
  sides = [(0.0, 0.33), (0.45, -0.1), (-0.45, -0.1)]
  tagged = "cokie".bytes.filter(letter => {
    sides.any(((dx, dy)) => color_at(picture, letter, dx: dx, dy: dy) == inks[2])
  })

  expect tagged == "cok".bytes
}

test "a count doesn't hide the number of a print on the next key" with test_tabs {
  set_time_limit(120s)
  picture = known_field("third").open_sharply()
  picture.tab.resize(360, 640, pixel_ratio: 2.0)
  wait(4s)

  // The O of STOVE is up and to the right of the K where COOKIE stops.
  expect color_at(picture, 'o', dx: -0.14, dy: 0.62) == inks[0]
}

test "on a phone, no tag hides a deep print or its neighbor" with test_tabs {
  trails = "hawk parrot puff-in ospr-ey cardi-nal"
  picture = KnownField { morning: "twelfth", snowfall: 6, degrees: 96, trails }.open()
  picture.tab.resize(360, 640, pixel_ratio: 2.0)
  picture.choose(2)
  wait(4s)
  expect is_about(color_at(picture, 'r'), deep_blue)
  expect is_about(color_at(picture, 't'), shallow_blue)
}

test "a print's number doesn't hide the letter on its swept key, when that's upside down"
    with test_tabs {
  picture = known_field("tenth").open()
  picture.tab.click("Hint")
  wait(2s)

  // The N of NIGHT is in this corner of its key.
  for offset in [-0.28, -0.22, -0.16] {
    expect not [inks[0], white].has(color_on_key(picture, 'n', offset, offset))
  }
}

test "a tag that's crowded away from its print is tied to it by a line" with test_tabs {
  picture = known_field("eleventh").open()
  picture.tab.resize(360, 640, pixel_ratio: 2.0)
  picture.choose(2)
  wait(4s)

  // The count for WIZARD is up and to the left of its A.
  across = List.filled_by(9, step => -0.2 + 0.01 * F64(step))
  expect across.any(dx => color_at(picture, 'a', dx: dx, dy: -0.46) == inks[1])
}
