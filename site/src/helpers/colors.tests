// The colors that the tests look for on the canvas.
import test_tabs { TestColor }

// The color of each trail, in order.
pub const inks: List<TestColor> = [
  TestColor { r: 201, g: 47, b: 78, a: 255 },
  TestColor { r: 21, g: 128, b: 95, a: 255 },
  TestColor { r: 181, g: 98, b: 10, a: 255 },
  TestColor { r: 112, g: 72, b: 200, a: 255 },
  TestColor { r: 26, g: 108, b: 194, a: 255 },
]

pub const white = TestColor { r: 255, g: 255, b: 255, a: 255 }

// The top of a swept key.
pub const cream = TestColor { r: 248, g: 236, b: 210, a: 255 }

// The middles of the chosen trail's prints.
pub const shallow_blue = TestColor { r: 196, g: 209, b: 238, a: 255 }
pub const deep_blue = TestColor { r: 53, g: 72, b: 138, a: 255 }

// A shallow print's toes, the ruler and the grid.
pub const line_blue = TestColor { r: 76, g: 102, b: 168, a: 255 }

// Whether a color is solid, and within a few shades of the other.
pub fn is_about(color: TestColor, other: TestColor) -> Bool {
  gaps = [color.r - other.r, color.g - other.g, color.b - other.b]
  color.a == 255 and gaps.all(gap => gap.abs() <= 8)
}

// Whether it's as dark as a ring or a key's letter.
pub fn is_ink(color: TestColor) -> Bool { color.a > 200 and color.r < 60 and color.b < 100 }

pub fn is_cream(color: TestColor) -> Bool { color.a == 255 and color.r > 240 and color.b < 225 }
