import test_tabs { BrowserTab, TestColor, css, wait }
import ../helpers { first_snowfalls, is_about }

test "a print is numbered by its letters, however often the trail comes back to it" {
  prints = prints_of("needle")
  expect prints.map(print => numbers_at(prints, print.spot)) == ["1", "2+3, 6", "4", "5", "2+3, 6"]
}

// The first and last pixels of the ruler's bar, which is near the bottom left corner.
fn ruler_ends(tab: BrowserTab) -> (Int, Int) {
  y = tab.bounding_box(css("#marks")).height - 16.0
  bar = List.filled_by(300, x => x).filter(x => {
    color = tab.color_at(css("#marks"), F64(x), y)
    color.a > 200 and is_about(TestColor { ..color, a: 255 }, 76, 102, 168)
  })

  (bar.first() else 0, bar.last() else 0)
}

test "the ruler is as long as the step from one key to the next, at any size" with test_tabs {
  picture = each(first_snowfalls[0], first_snowfalls[11]).open()
  for (width, height) in [(1280, 800), (360, 640)] {
    picture.tab.resize(width, height)
    wait(4s)
    (first, last) = ruler_ends(picture.tab)
    expect F64(last - first).is_near(picture.key_size(), 2.0)
  }
}
