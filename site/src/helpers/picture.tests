// Where each key should be on the canvas. The places are worked out here afresh, so that a slip in
// the page's own geometry can't change them too.
import test_tabs { BrowserTab, css, wait }
import ./page { choose_trail }

// What the canvas should be showing: the letters whose prints or keys are in view, and how far the
// keyboard is turned. The story and the buttons move the keys only on a small canvas.
pub data Picture {
  tab: BrowserTab,
  letters: Text,
  degrees: F64 = 0.0,
  has_story: Bool = false,
  buttons: Int = 2,
  // How many times closer it is, and how far it's slid, as shares of the whole field's view.
  scale: F64 = 1.0,
  slid: (F64, F64) = (0.0, 0.0),
}

fn Picture.turned_key(self, letter: u8) -> (F64, F64) {
  for row, (keys, indent) in [("qwertyuiop", 0.0), ("asdfghjkl", 0.25), ("zxcvbnm", 0.75)] {
    column = keys.find(letter) else continue
    (x, y, angle) = (F64(column) + indent, F64(row), @degrees.to_radians())
    return (x * angle.cos() - y * angle.sin(), x * angle.sin() + y * angle.cos())
  }

  panic("that isn't a letter")
}

fn ends(numbers: [F64]) -> (F64, F64) {
  var low = numbers[0], high = numbers[0]
  for number in numbers {
    low = min(low, number)
    high = max(high, number)
  }

  (low, high)
}

// How many pixels there are from one key to the next.
pub fn Picture.key_size(self) -> F64 { @place('w', dx: 1.0).0 - @place('w').0 }

// The pixel that's `dx` and `dy` keys from the middle of a letter's key.
pub fn Picture.place(self, letter: u8, dx: F64 = 0.0, dy: F64 = 0.0) -> (F64, F64) {
  box = @tab.bounding_box(css("#marks"))
  (left, right) = ends(@letters.bytes.map(other => @turned_key(other).0))
  (top, bottom) = ends(@letters.bytes.map(other => @turned_key(other).1))
  framed = min(min(box.width / (right - left + 2.0), box.height / (bottom - top + 2.0)), 112.0)
  writing = if @has_story { box.height / 4.0 } else { 15.0 }
  var key = min(framed, (box.height - 2.0 * writing) / (bottom - top + 0.7))

  // The keys shrink until each print is beside the buttons or above them.
  (beside, above) = (box.width / 2.0 - 38.0, box.height / 2.0 - 19.0 - 32.0 * F64(@buttons))
  for (x, y) in @letters.bytes.map(other => @turned_key(other)) {
    (across, down) = (x - (left + right) / 2.0 + 0.35, y - (top + bottom) / 2.0 + 0.35)
    if across * key > beside and (above <= 0.0 or down * key > above) {
      key = if above > 0.0 { max(beside / across, above / down) } else { beside / across }
    }
  }

  (x, y) = @turned_key(letter)
  (
    box.width / 2.0 + ((x + dx - (left + right) / 2.0) * key - @slid.0 * box.width) * @scale,
    box.height / 2.0 + ((y + dy - (top + bottom) / 2.0) * key - @slid.1 * box.height) * @scale,
  )
}

pub fn Picture.hop(self, from: u8, to: u8) -> (F64, F64) {
  (start, end) = (@turned_key(from), @turned_key(to))
  (end.0 - start.0, end.1 - start.1)
}

pub fn Picture.choose(self, number: Int) {
  choose_trail(@tab, number)
  wait(400ms)
}

pub fn Picture.click(self, letter: u8) {
  (x, y) = @place(letter)
  @tab.point_at(css("#marks"), x, y)
  @tab.pointer_down()
  @tab.pointer_up()
}
