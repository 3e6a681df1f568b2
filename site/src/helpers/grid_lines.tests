// Finds the grid on the canvas.
import test_tabs { BrowserTab, TestColor, css }
import ./picture { Picture }

// Where the lines of a grid would meet the canvas's edges. The grid is turned by `degrees`, and its
// lines are `shift` squares away from those that cross on this letter's key.
pub fn line_ends(picture: Picture, letter: u8, degrees: F64, shift: F64) -> List<(F64, F64)> {
  box = picture.tab.bounding_box(css("#marks"))
  ((x, y), key) = (picture.place(letter), picture.key_size())
  var found = List<(F64, F64)>()
  for angle in [degrees.to_radians(), (degrees + 90.0).to_radians()] {
    (cos, sin) = (angle.cos(), angle.sin())
    for count in -40..=40 {
      away = (F64(count) + shift) * key
      (from_x, from_y) = (x - away * sin, y + away * cos)
      at_sides = [1.5, box.width - 1.5].map(side => (side, from_y + (side - from_x) * sin / cos))
      at_ends = [1.5, box.height - 1.5].map(end => (from_x + (end - from_y) * cos / sin, end))
      found.extend(at_sides + at_ends)
    }
  }

  found.filter(((across, down)) => 1.0 < across < box.width - 1.0 and 1.0 < down < box.height - 1.0)
}

fn colors_at(tab: BrowserTab, places: [(F64, F64)]) -> List<TestColor> {
  places.map(((x, y)) => tab.color_at(css("#marks"), x, y))
}

// Whether each line of that grid runs from edge to edge. Other things are drawn there too, so it's
// enough that most of the snow between the lines is bare.
pub fn has_grid_on(picture: Picture, letter: u8, degrees: F64 = 0.0) -> Bool {
  lines = colors_at(picture.tab, line_ends(picture, letter, degrees, 0.0))
  gaps = colors_at(picture.tab, line_ends(picture, letter, degrees, 0.5))
  lines.all(color => color.a >= 25) and 2 * gaps.count(color => color.a == 0) > gaps.size
}

// With the whole field in view, a grid at any angle has a line in this much of the top edge.
pub fn has_no_grid(tab: BrowserTab) -> Bool {
  List.filled_by(160, x => F64(x)).all(x => tab.color_at(css("#marks"), x, 2.0).a == 0)
}
