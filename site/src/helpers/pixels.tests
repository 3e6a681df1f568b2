// Reads the prints, the keys and the ruler back from the canvas.
import test_tabs { BrowserTab, TestColor, css }
import ./colors { deep_blue, is_about, is_cream, line_blue, shallow_blue }
import ./picture { Picture }

pub fn color_at(picture: Picture, letter: u8, dx: F64 = 0.0, dy: F64 = 0.0) -> TestColor {
  (x, y) = picture.place(letter, dx: dx, dy: dy)
  picture.tab.color_at(css("#marks"), x, y)
}

// The color at an offset that turns with the keyboard, so that `down` is toward the space bar.
pub fn color_on_key(picture: Picture, letter: u8, right: F64, down: F64) -> TestColor {
  (cos, sin) = (picture.degrees.to_radians().cos(), picture.degrees.to_radians().sin())
  color_at(picture, letter, dx: right * cos - down * sin, dy: right * sin + down * cos)
}

// The color that's so far ahead and to the left, for someone on one key who faces another.
pub fn color_facing(picture: Picture, from: u8, to: u8, ahead: F64, left: F64) -> TestColor {
  (dx, dy) = picture.hop(from, to)
  (cos, sin) = (dx / dx.hypot(dy), dy / dx.hypot(dy))
  color_at(picture, from, dx: ahead * cos + left * sin, dy: ahead * sin - left * cos)
}

// The same, but measured from the top of the curve between the keys, which bows to its left.
pub fn color_along_hop(
  picture: Picture,
  from: u8,
  to: u8,
  ahead: F64 = 0.0,
  left: F64 = 0.0,
) -> TestColor {
  (dx, dy) = picture.hop(from, to)
  length = dx.hypot(dy)
  bow = min(0.14 + 0.16 * length, 1.1)
  height = (bow + 0.33 * bow / bow.hypot(length / 2.0)) / 2.0
  color_facing(picture, from, to, length / 2.0 + ahead, height + left)
}

// The letters that a text has, once each and from A to Z.
pub fn letters_of(text: Str) -> Text {
  "abcdefghijklmnopqrstuvwxyz".bytes.filter(letter => text.has(letter)).utf8_lossy()
}

// Those of the letters in view whose keys have a color like this at that offset, from A to Z.
pub fn letters_where(picture: Picture, dx: F64, dy: F64, is_match: fn(TestColor) -> Bool) -> Text {
  in_view = letters_of(picture.letters)
  in_view.bytes.filter(letter => is_match(color_at(picture, letter, dx: dx, dy: dy))).utf8_lossy()
}

type Look = shallow | deep | faint

// Other hops' arrows may cross the middle of a print, and then this looks beside them.
fn print_on(picture: Picture, letter: u8) -> Look? {
  beside = [0.05, 0.2].flat_map(far => [(far, 0.0), (-far, 0.0), (0.0, far), (0.0, -far)])
  for (dx, dy) in [(0.0, 0.0)] + beside {
    color = color_at(picture, letter, dx: dx, dy: dy)
    if is_about(color, shallow_blue) { return :shallow }
    if is_about(color, deep_blue) { return :deep }
    if 80 < color.a < 250 and color.b > color.r + 20 { return :faint }
  }

  none
}

fn prints_that_look(picture: Picture, look: Look) -> Text {
  letters_of(picture.letters).bytes.filter(letter => print_on(picture, letter) == look).utf8_lossy()
}

pub fn shallow_prints(picture: Picture) -> Text { prints_that_look(picture, :shallow) }
pub fn deep_prints(picture: Picture) -> Text { prints_that_look(picture, :deep) }
pub fn faint_prints(picture: Picture) -> Text { prints_that_look(picture, :faint) }

// Those of these letters that are well inside the canvas each have one of the chosen trail's
// prints, and there's at least one.
pub fn has_prints_on(picture: Picture, letters: Str) -> Bool {
  box = picture.tab.bounding_box(css("#marks"))
  room = 0.25 * picture.key_size()
  in_view = letters.bytes.filter(letter => {
    (x, y) = picture.place(letter)
    room < x < box.width - room and room < y < box.height - room
  })

  not in_view.is_empty() and in_view.all(letter => print_on(picture, letter) == :shallow)
}

// A letter, a print or an arrow may hide part of a key, so this looks at two places on it.
pub fn swept_keys(picture: Picture) -> Text {
  letters_of([-0.3, 0.3].map(dx => letters_where(picture, dx, 0.15, is_cream)).join(""))
}

// The first and last pixels of the ruler's bar, which is near the bottom left corner.
pub fn ruler_ends(tab: BrowserTab) -> (Int, Int) {
  y = tab.bounding_box(css("#marks")).height - 6.0
  var bar = List<Int>()
  for x in 0..300 {
    color = tab.color_at(css("#marks"), F64(x) + 0.5, y)
    is_bar = color.a > 200 and is_about(TestColor { ..color, a: 255 }, line_blue)

    // While closer, a print further along may have the same color.
    if is_bar { bar.push(x) } else if not bar.is_empty() { break }
  }

  (bar.first() else 0, bar.last() else 0)
}
