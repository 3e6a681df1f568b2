import test_tabs { BrowserTab, TestColor, css, open_blank_tab, open_tab, wait }

pub fn open_game() -> BrowserTab {
  tab = open_tab("/")
  tab.set_frame_rate(5)
  wait(400ms)
  tab
}

// What the canvas should be showing: the letters whose prints or keys are in view, and how far the
// keyboard is turned. The places are worked out here afresh, without the page's own geometry. The
// story and the buttons move them only on a small canvas.
pub data Picture {
  tab: BrowserTab,
  letters: Text,
  degrees: F64 = 0.0,
  has_story: Bool = false,
  buttons: Int = 2,
  // How many times closer it is, and how far it's slid, as shares of the whole field's view.
  scale: F64 = 1.0,
  slid: (F64, F64) = (0.0, 0.0),
}

fn Picture.turned_key(self, letter: u8) -> (F64, F64) {
  for row, (keys, indent) in [("qwertyuiop", 0.0), ("asdfghjkl", 0.25), ("zxcvbnm", 0.75)] {
    column = keys.find(letter) else continue
    (x, y, angle) = (F64(column) + indent, F64(row), @degrees.to_radians())
    return (x * angle.cos() - y * angle.sin(), x * angle.sin() + y * angle.cos())
  }

  panic("that isn't a letter")
}

fn ends(numbers: [F64]) -> (F64, F64) {
  var low = numbers[0], high = numbers[0]
  for number in numbers {
    low = min(low, number)
    high = max(high, number)
  }

  (low, high)
}

// How many pixels there are from one key to the next.
pub fn Picture.key_size(self) -> F64 { @place('w', dx: 1.0).0 - @place('w').0 }

// The pixel that's `dx` and `dy` keys from the middle of a letter's key.
pub fn Picture.place(self, letter: u8, dx: F64 = 0.0, dy: F64 = 0.0) -> (F64, F64) {
  box = @tab.bounding_box(css("#marks"))
  (left, right) = ends(@letters.bytes.map(other => @turned_key(other).0))
  (top, bottom) = ends(@letters.bytes.map(other => @turned_key(other).1))
  framed = min(min(box.width / (right - left + 2.0), box.height / (bottom - top + 2.0)), 112.0)
  writing = if @has_story { box.height / 4.0 } else { 15.0 }
  var key = min(framed, (box.height - 2.0 * writing) / (bottom - top + 0.7))

  // The keys shrink until each print is beside the buttons or above them.
  (beside, above) = (box.width / 2.0 - 38.0, box.height / 2.0 - 19.0 - 32.0 * F64(@buttons))
  for (x, y) in @letters.bytes.map(other => @turned_key(other)) {
    (across, down) = (x - (left + right) / 2.0 + 0.35, y - (top + bottom) / 2.0 + 0.35)
    if across * key > beside and (above <= 0.0 or down * key > above) {
      key = if above > 0.0 { max(beside / across, above / down) } else { beside / across }
    }
  }

  (x, y) = @turned_key(letter)
  (
    box.width / 2.0 + ((x + dx - (left + right) / 2.0) * key - @slid.0 * box.width) * @scale,
    box.height / 2.0 + ((y + dy - (top + bottom) / 2.0) * key - @slid.1 * box.height) * @scale,
  )
}

pub fn Picture.color(self, letter: u8, dx: F64 = 0.0, dy: F64 = 0.0) -> TestColor {
  (x, y) = @place(letter, dx: dx, dy: dy)
  @tab.color_at(css("#marks"), x, y)
}

// The color at an offset that turns with the keyboard, so that `down` is toward the space bar.
pub fn Picture.color_on_key(self, letter: u8, right: F64, down: F64) -> TestColor {
  (cos, sin) = (@degrees.to_radians().cos(), @degrees.to_radians().sin())
  @color(letter, dx: right * cos - down * sin, dy: right * sin + down * cos)
}

pub fn Picture.hop(self, from: u8, to: u8) -> (F64, F64) {
  (start, end) = (@turned_key(from), @turned_key(to))
  (end.0 - start.0, end.1 - start.1)
}

// The color that's so far ahead and to the left, for someone on one key who faces another.
pub fn Picture.color_facing(self, from: u8, to: u8, ahead: F64, left: F64) -> TestColor {
  (dx, dy) = @hop(from, to)
  (cos, sin) = (dx / dx.hypot(dy), dy / dx.hypot(dy))
  @color(from, dx: ahead * cos + left * sin, dy: ahead * sin - left * cos)
}

// The same, but measured from the top of the curve between the keys, which bows to its left.
pub fn Picture.color_along_hop(
  self,
  from: u8,
  to: u8,
  ahead: F64 = 0.0,
  left: F64 = 0.0,
) -> TestColor {
  (dx, dy) = @hop(from, to)
  length = dx.hypot(dy)
  bow = min(0.14 + 0.16 * length, 1.1)
  height = (bow + 0.33 * bow / bow.hypot(length / 2.0)) / 2.0
  @color_facing(from, to, length / 2.0 + ahead, height + left)
}

pub fn Picture.choose(self, number: Int) {
  choose_trail(@tab, number)
  wait(400ms)
}

pub fn Picture.click(self, letter: u8) {
  (x, y) = @place(letter)
  @tab.point_at(css("#marks"), x, y)
  @tab.pointer_down()
  @tab.pointer_up()
}

// Those of the letters in view whose keys have a color like this at that offset, from A to Z.
pub fn Picture.letters_where(self, dx: F64, dy: F64, is_match: fn(TestColor) -> Bool) -> Text {
  letters_of(@letters).bytes.filter(letter => is_match(@color(letter, dx: dx, dy: dy))).utf8_lossy()
}

// Whether a color is solid, and within a few shades of this one.
pub fn is_about(color: TestColor, r: Int, g: Int, b: Int) -> Bool {
  color.a == 255 and [color.r - r, color.g - g, color.b - b].all(gap => gap.abs() <= 8)
}

pub fn is_ink(color: TestColor) -> Bool { color.a > 200 and color.r < 60 and color.b < 100 }

type Look = shallow | deep | faint

// Other hops' arrows may cross the middle of a print, and then this looks beside them.
fn Picture.print_on(self, letter: u8) -> Look? {
  beside = [0.05, 0.2].flat_map(far => [(far, 0.0), (-far, 0.0), (0.0, far), (0.0, -far)])
  for (dx, dy) in [(0.0, 0.0)] + beside {
    color = @color(letter, dx: dx, dy: dy)
    if is_about(color, 196, 209, 238) { return :shallow }
    if is_about(color, 53, 72, 138) { return :deep }
    if 80 < color.a < 250 and color.b > color.r + 20 { return :faint }
  }

  none
}

fn Picture.prints(self, look: Look) -> Text {
  letters_of(@letters).bytes.filter(letter => @print_on(letter) == look).utf8_lossy()
}

pub fn Picture.shallow_prints(self) -> Text { @prints(:shallow) }
pub fn Picture.deep_prints(self) -> Text { @prints(:deep) }
pub fn Picture.faint_prints(self) -> Text { @prints(:faint) }

// A letter, a print or an arrow may hide part of a key, so this looks at two places on it.
pub fn Picture.swept_keys(self) -> Text {
  letters_of(@letters_where(-0.3, 0.15, is_cream) + @letters_where(0.3, 0.15, is_cream))
}

fn is_cream(color: TestColor) -> Bool { color.a == 255 and color.r > 240 and color.b < 225 }

// The first and last pixels of the ruler's bar, which is near the bottom left corner.
pub fn ruler_ends(tab: BrowserTab) -> (Int, Int) {
  y = tab.bounding_box(css("#marks")).height - 6.0
  var bar = List<Int>()
  for x in 0..300 {
    color = tab.color_at(css("#marks"), F64(x) + 0.5, y)
    is_bar = color.a > 200 and is_about(TestColor { ..color, a: 255 }, 76, 102, 168)

    // While closer, a print further along may have the same color.
    if is_bar { bar.push(x) } else if not bar.is_empty() { break }
  }

  (bar.first() else 0, bar.last() else 0)
}

// Those of these letters that are well inside the canvas each have one of the chosen trail's
// prints, and there's at least one.
pub fn Picture.has_prints_on(self, letters: Str) -> Bool {
  box = @tab.bounding_box(css("#marks"))
  room = 0.25 * @key_size()
  in_view = letters.bytes.filter(letter => {
    (x, y) = @place(letter)
    room < x < box.width - room and room < y < box.height - room
  })

  not in_view.is_empty() and in_view.all(letter => @print_on(letter) == :shallow)
}

// Where the lines of a grid would meet the canvas's edges. The grid is turned by `degrees`, and its
// lines are `shift` squares away from those that cross on this letter's key.
pub fn Picture.line_ends(self, letter: u8, degrees: F64, shift: F64) -> List<(F64, F64)> {
  box = @tab.bounding_box(css("#marks"))
  ((x, y), key) = (@place(letter), @key_size())
  var found = List<(F64, F64)>()
  for angle in [degrees.to_radians(), (degrees + 90.0).to_radians()] {
    (cos, sin) = (angle.cos(), angle.sin())
    for count in -40..=40 {
      away = (F64(count) + shift) * key
      (from_x, from_y) = (x - away * sin, y + away * cos)
      at_sides = [1.5, box.width - 1.5].map(side => (side, from_y + (side - from_x) * sin / cos))
      at_ends = [1.5, box.height - 1.5].map(end => (from_x + (end - from_y) * cos / sin, end))
      found.extend(at_sides + at_ends)
    }
  }

  found.filter(((across, down)) => 1.0 < across < box.width - 1.0 and 1.0 < down < box.height - 1.0)
}

// Whether each line of that grid runs from edge to edge. Other things are drawn there too, so it's
// enough that most of the snow between the lines is bare.
pub fn Picture.has_grid_on(self, letter: u8, degrees: F64 = 0.0) -> Bool {
  lines = @line_ends(letter, degrees, 0.0).map(((x, y)) => @tab.color_at(css("#marks"), x, y))
  gaps = @line_ends(letter, degrees, 0.5).map(((x, y)) => @tab.color_at(css("#marks"), x, y))
  lines.all(color => color.a >= 25) and 2 * gaps.count(color => color.a == 0) > gaps.size
}

// With the whole field in view, a grid at any angle has a line in this much of the top edge.
pub fn has_no_grid(tab: BrowserTab) -> Bool {
  List.filled_by(160, x => F64(x)).all(x => tab.color_at(css("#marks"), x, 2.0).a == 0)
}

pub fn press_grid(tab: BrowserTab) {
  tab.click("Grid")
  wait(400ms)
}

pub fn type_letters(tab: BrowserTab, letters: Str) {
  for letter in letters.chars { tab.press("{letter}") }
}

pub fn answer(tab: BrowserTab, word: Str) {
  type_letters(tab, word)
  tab.press("enter")
}

pub fn slots(tab: BrowserTab) -> Text {
  tab.texts(css(".slots li")).map(letter => if letter.is_empty() { "_" } else { letter }).join("")
}

pub fn patterns(tab: BrowserTab) -> List<Text> { tab.texts(css(".pattern")) }

pub fn reply(tab: BrowserTab) -> Text { tab.texts(css(".reply")).join("") }

pub fn choose_trail(tab: BrowserTab, number: Int) {
  tab.click(css("[role=tab]:nth-of-type({number})"))
}

// Opens the page for someone who was last on this morning, such as "sixth".
pub fn open_morning(name: Str, snowfall: Int = 0, has_touch: Bool = false) -> BrowserTab {
  tab = open_blank_tab()
  if has_touch { tab.add_touch_screen() }
  diary = "[\"{name}\",\{\"snowfall\":{snowfall}}]"
  tab.store(:local, "tracks", "\{\"last_morning\":\"{name}\",\"diaries\":[{diary}]}")
  tab.visit("/")
  tab.set_frame_rate(5)
  wait(400ms)
  tab
}

// The letters that a text has, once each and from A to Z.
pub fn letters_of(text: Str) -> Text {
  "abcdefghijklmnopqrstuvwxyz".bytes.filter(letter => text.has(letter)).utf8_lossy()
}

// The color of each trail, in order.
pub const inks: List<TestColor> = [
  TestColor { r: 201, g: 47, b: 78, a: 255 },
  TestColor { r: 21, g: 128, b: 95, a: 255 },
  TestColor { r: 181, g: 98, b: 10, a: 255 },
  TestColor { r: 112, g: 72, b: 200, a: 255 },
  TestColor { r: 26, g: 108, b: 194, a: 255 },
]

// A field as the player should find it. A hyphen marks where the robin took flight.
pub data Day { morning: Text, snowfall: Int = 0, degrees: Int = 0, trails: Text }

pub const first_snowfalls: List<Day> = [
  Day { morning: "first", trails: "snow wind chill" },
  Day { morning: "second", trails: "llama weasel wolf" },
  Day { morning: "third", trails: "stove ladle cook-ie" },
  Day { morning: "fourth", trails: "petal bloom weed spa-de" },
  Day { morning: "fifth", trails: "lobster oyster squ-id octop-us" },
  Day { morning: "sixth", degrees: 32, trails: "guava apple acorn" },
  Day { morning: "seventh", degrees: 54, trails: "curtain candle mirr-or" },
  Day { morning: "eighth", degrees: 63, trails: "beat fiddle cymbal sing-er" },
  Day { morning: "ninth", degrees: 80, trails: "atlas route railw-ay trav-el" },
  Day { morning: "tenth", degrees: -145, trails: "night eclipse rock-et neptu-ne" },
  Day { morning: "eleventh", degrees: -97, trails: "fairy wiza-rd phoen-ix princ-ess" },
  Day { morning: "twelfth", degrees: -118, trails: "dove peacock per-ch magp-ie touc-an" },
]

// These are the turns that the first snowfalls lack.
pub const other_turns: List<Day> = [
  Day { morning: "sixth", snowfall: 4, degrees: -32, trails: "apple berry plum" },
  Day { morning: "tenth", snowfall: 5, degrees: 172, trails: "nebula shuttle cosm-os horiz-on" },
  Day {
    morning: "twelfth",
    snowfall: 3,
    degrees: 113,
    trails: "wren peacock osp-rey puff-in rav-en",
  },
]

// The letters of each trail that left prints.
pub fn Day.landed(self) -> List<Text> { @trails.words().list().map(trail => "{trail.cut('-').0}") }

pub fn Day.open(self) -> Picture {
  tab = open_morning(@morning, snowfall: @snowfall)
  Picture {
    tab,
    letters: @landed().join(""),
    degrees: F64(@degrees),
    buttons: if @degrees == 0 { 2 } else { 5 },
  }
}

// The game has to be in sight in a window that's at least as large as one of these.
pub const smallest_windows: List<(Int, Int)> = [(320, 568), (360, 550), (568, 320)]

// For each of the style sheet's layouts, the lowest such windows, at their narrowest and widest.
pub const tight_windows: List<(Int, Int)> = [
  // The field is above the desk.
  (320, 568), (360, 550), (420, 550), (559, 550), (608, 625), (609, 625), (320, 673), (420, 673),
  (672, 673), (320, 769), (768, 769), (832, 833),
  // It's beside the desk.
  (568, 320), (1500, 320), (568, 385), (1500, 385), (568, 481), (1500, 481), (626, 625),
  (1500, 625), (770, 769), (1500, 769),
]

// What a screen reader is told of the chosen trail's first hop, such as "2 right, 1 up".
pub fn first_hop(tab: BrowserTab) -> Text {
  hop = tab.name_of(css("#marks")).split_text(" Hop ").list()[1]
  "{"{hop} ".cut_text(". ").0}"
}

pub fn press_times(tab: BrowserTab, key: Str, times: Int) {
  for _ in 0..times { tab.press(key) }
  wait(400ms)
}

pub fn drag(tab: BrowserTab, from: (F64, F64), to: (F64, F64), is_touch: Bool = false) {
  if is_touch {
    tab.finger_down(css("#marks"), from.0, from.1)
    tab.finger_move(css("#marks"), to.0, to.1)
    tab.finger_up()
  } else {
    tab.point_at(css("#marks"), from.0, from.1)
    tab.pointer_down()
    tab.point_at(css("#marks"), to.0, to.1)
    tab.pointer_up()
  }

  wait(400ms)
}
