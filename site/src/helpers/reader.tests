// Reads writing back from a canvas, by comparing each character with rough pictures of them all.
// It knows nothing of the page's font, except that it's bold and has no serifs.

// Each picture fills the character's own bounds. A # is ink, and an o is about half ink. There
// are two for M, whose middle comes further down in some fonts.
pub const capitals = Chart.of("""
    A     B     C     D     E     F     G     H     I     J     K     L     M     M
  .o#o. ####o .o### ####. ##### ##### .o##o #o.o# ##### ..o## #o.o# ##... ##.## ##.##
  .###. #o.## ##o.o #o.## #o... #o... ##o.o #o.o# ##### ..o## #oo#. ##... ##.## ##.##
  .#.#. #oo#o #o... #o.o# ####o ##oo. #o... ##o## ##### ..o## ###.. ##... ##o## ##.##
  o#.#o ####o #o... #o.o# ####o ####o #o.## ##### ##### ..o## ###.. ##... #o#o# #o#o#
  o###o #o.o# #o... #o.o# #o... #o... #o.o# #o.o# ##### ..o## #o##. ##... #.#.# #o#o#
  ##o## #o.## ##o.o #o.## #o... #o... ##o## #o.o# ##### oo### #o.#o ##ooo #.o.# #o#o#
  #...# ####o .o### ####. ###oo #o... .o##o #o.o# ##### ###o. #o.o# ##### #...# #.#.#
    N     O     P     Q     R     S     T     U     V     W     X     Y     Z
  ##.o# .###. ####o .###. ####. o###o ##### #o.o# #...# #.o.# #o.o# #o.o# #####
  ##.o# ##.## #o.## #o.o# #o.#o ##..o oo#oo #o.o# #o.o# #.#.# o#.#o o#.#o ..o#o
  ###o# #o.o# #o.## #o.o# #o.#o ##o.. .o#o. #o.o# o#.#o #o#o# .###. .###. ..##.
  #o#o# #o.o# ####o #o.o# ####. o###o .o#o. #o.o# o#.#o o#o#o .o#o. .o#o. .o#o.
  #o### #o.o# #oo.. o#o#o #oo#o ..o## .o#o. #o.o# .#o#. o#.#o .###. ..#.. .##..
  #o.## ##.## #o... .o#o. #o.#o o..## .o#o. ##.## .###. o#.#o o#.#o ..#.. o#o..
  #o.## .###. #o... ...#o #o.o# o###o .o#o. .###. .o#o. .#.#. #o.o# ..#.. #####
  """)

pub const figures = Chart.of("""
    0     1     2     3     4     5     6     7     8     9     +
  .###. o##o. o###o o###o ..##o ####o .o##o ##### o###o o###. ..#..
  ##.## oo#o. o..## o..## .o##o #o... o#... ...#o #o.o# #o.#o ..#..
  #o.o# ..#o. ...## ..o#o .#o#o ####. ####o ..o#o o#o#o #o.## .o#o.
  #o.o# ..#o. ..o#o .###o #..#o oo.## ##.## ..##. o###o o#### #####
  #o.o# ..#o. .o#o. ...## ##### ...## #o.o# .o#o. #o.o# ..o## .o#o.
  ##.## .o#o. o#o.. o..## oo### o..## o#.## .##.. ##.## ..o#o ..#..
  .###. ##### ##### o###o ...#o o###. .###o o#o.. o###o o##o. ..#..
  """)

const columns = 5
const rows = 7

// Each character, and how much ink it has in each cell, row by row.
pub type Chart { pictures: List<(Text, List<F64>)> }

fn Chart.of(text: Str) -> Chart {
  var pictures = List<(Text, List<F64>)>()
  for band in text.lines().map(line => line.words().list()).chunks(rows + 1) {
    for at, name in band[0] {
      cells = band[1..].flat_map(line => line[at].bytes)
      pictures.push(
        (name, cells.map(cell => F64(".o#".find(cell) else panic("not a shade")) / 2.0))
      )
    }
  }

  Chart { pictures }
}

// The writing in a grid of samples, from left to right. Characters are told apart by the gaps
// between them, and a small one that's below the middle is a comma.
pub fn Chart.read(self, width: Int, height: Int, is_ink: fn(Int, Int) -> Bool) -> Text {
  var text = "", dots = List<(Int, Int)>()
  for x in 0..=width {
    before = dots.size
    for y in 0..height {
      if x < width and is_ink(x, y) { dots.push((x, y)) }
    }

    if dots.size > before or dots.is_empty() { continue }
    text.add(if dots.all(dot => dot.1 > height / 2) { "," } else { @most_like(shades_of(dots)) })
    dots.clear()
  }

  text
}

fn Chart.most_like(self, shades: [F64]) -> Text {
  var best = "", least = F64(columns * rows)
  for (name, picture) in @pictures {
    var difference = 0.0
    for at, shade in shades { difference += (shade - picture[at]).powi(2) }
    if difference < least { (best, least) = (name, difference) }
  }

  best
}

// The share of each cell that has ink, when the dots are stretched to fill a picture.
fn shades_of(dots: [(Int, Int)]) -> List<F64> {
  (xs, ys) = (dots.map(dot => dot.0).sorted(), dots.map(dot => dot.1).sorted())
  (width, height) = (xs[xs.size - 1] - xs[0] + 1, ys[ys.size - 1] - ys[0] + 1)
  var shades = List.filled(columns * rows, 0.0)
  for (x, y) in dots {
    for across in (x - xs[0]) * columns..(x - xs[0] + 1) * columns {
      for down in (y - ys[0]) * rows..(y - ys[0] + 1) * rows {
        shades[down / height * columns + across / width] += 1.0 / F64(width * height)
      }
    }
  }

  shades
}
