import test_tabs { BrowserTab, TestColor, css, open_blank_tab, open_tab, wait }

pub fn open_game() -> BrowserTab {
  tab = open_tab("/")
  tab.set_frame_rate(5)
  wait(400ms)
  tab
}

// What the canvas should be showing: the letters whose prints or keys are in view, and how far the
// keyboard is turned. The places are worked out here afresh, without the page's own geometry.
pub data Picture { tab: BrowserTab, letters: Text, degrees: F64 = 0.0 }

fn Picture.turned_key(self, letter: u8) -> (F64, F64) {
  for row, (keys, indent) in [("qwertyuiop", 0.0), ("asdfghjkl", 0.25), ("zxcvbnm", 0.75)] {
    column = keys.find(letter) else continue
    (x, y, angle) = (F64(column) + indent, F64(row), @degrees.to_radians())
    return (x * angle.cos() - y * angle.sin(), x * angle.sin() + y * angle.cos())
  }

  panic("that isn't a letter")
}

fn ends(numbers: [F64]) -> (F64, F64) {
  var low = numbers[0], high = numbers[0]
  for number in numbers {
    low = min(low, number)
    high = max(high, number)
  }

  (low, high)
}

// The pixel that's `dx` and `dy` keys from the middle of a letter's key.
pub fn Picture.place(self, letter: u8, dx: F64 = 0.0, dy: F64 = 0.0) -> (F64, F64) {
  box = @tab.bounding_box(css("#marks"))
  (left, right) = ends(@letters.bytes.map(other => @turned_key(other).0))
  (top, bottom) = ends(@letters.bytes.map(other => @turned_key(other).1))
  key = min(min(box.width / (right - left + 2.0), box.height / (bottom - top + 2.0)), 112.0)
  (x, y) = @turned_key(letter)
  (
    box.width / 2.0 + (x + dx - (left + right) / 2.0) * key,
    box.height / 2.0 + (y + dy - (top + bottom) / 2.0) * key,
  )
}

pub fn Picture.color(self, letter: u8, dx: F64 = 0.0, dy: F64 = 0.0) -> TestColor {
  (x, y) = @place(letter, dx: dx, dy: dy)
  @tab.color_at(css("#marks"), x, y)
}

pub fn Picture.click(self, letter: u8) {
  (x, y) = @place(letter)
  @tab.point_at(css("#marks"), x, y)
  @tab.pointer_down()
  @tab.pointer_up()
}

// Those of the letters in view whose keys have a color like this at that offset, from A to Z.
pub fn Picture.letters_where(self, dx: F64, dy: F64, is_match: fn(TestColor) -> Bool) -> Text {
  in_view = "abcdefghijklmnopqrstuvwxyz".bytes.filter(letter => @letters.has(letter))
  in_view.filter(letter => is_match(@color(letter, dx: dx, dy: dy))).utf8_lossy()
}

pub fn Picture.shallow_prints(self) -> Text {
  @letters_where(0.0, 0.0, color => color.a == 255 and 170 < color.r < 215 and color.b > 225)
}

pub fn Picture.deep_prints(self) -> Text {
  @letters_where(0.0, 0.0, color => color.a == 255 and color.r < 70 and 120 < color.b < 160)
}

pub fn Picture.faint_prints(self) -> Text { @letters_where(0.0, 0.0, color => 80 < color.a < 250) }

// A letter, a print or an arrow may hide part of a key, so this looks at two places on it.
pub fn Picture.swept_keys(self) -> Text {
  left = @letters_where(-0.3, 0.15, is_cream)
  right = @letters_where(0.3, 0.15, is_cream)
  "abcdefghijklmnopqrstuvwxyz".bytes
    .filter(letter => left.has(letter) or right.has(letter))
    .utf8_lossy()
}

fn is_cream(color: TestColor) -> Bool { color.a == 255 and color.r > 240 and color.b < 225 }

pub fn type_letters(tab: BrowserTab, letters: Str) {
  for letter in letters.chars { tab.press("{letter}") }
}

pub fn answer(tab: BrowserTab, word: Str) {
  type_letters(tab, word)
  tab.press("enter")
}

pub fn slots(tab: BrowserTab) -> Text {
  tab.texts(css(".slots li")).map(letter => if letter.is_empty() { "_" } else { letter }).join("")
}

pub fn patterns(tab: BrowserTab) -> List<Text> { tab.texts(css(".pattern")) }

pub fn reply(tab: BrowserTab) -> Text { tab.texts(css(".reply")).join("") }

pub fn choose_trail(tab: BrowserTab, number: Int) {
  tab.click(css("[role=tab]:nth-of-type({number})"))
}

// Opens the page for someone who was last on this morning, such as "sixth".
pub fn open_morning(name: Str) -> BrowserTab {
  tab = open_blank_tab()
  tab.store(:local, "tracks", "\{\"last_morning\":\"{name}\"}")
  tab.visit("/")
  tab.set_frame_rate(5)
  wait(400ms)
  tab
}
