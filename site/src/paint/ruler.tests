import test_tabs { css, wait }
import ../helpers/fields { known_field }
import ../helpers/page { drag }
import ../helpers/pixels { ruler_ends }

with test_tabs

test "the ruler is as long as the step from one key to the next, at any size" {
  set_time_limit(120s)
  picture = each(known_field("first"), known_field("twelfth")).open()
  for (width, height) in [(1280, 800), (360, 640)] {
    picture.tab.resize(width, height)
    wait(4s)
    (first, last) = ruler_ends(picture.tab)
    expect F64(last - first).is_near(picture.key_size(), 2.0)

    // It stays once a key has been uncovered.
    picture.tab.click("Hint")
  }
}

test "on a phone, \"Angle unknown\" isn't written over a print" {
  picture = known_field("twelfth").open()
  picture.tab.resize(360, 640)
  (field, caption) =
    (picture.tab.bounding_box(css("#marks")), picture.tab.bounding_box(css(".turned")))

  // The A of PEACOCK is in the bottom right corner.
  expect field.y + picture.place('a', dy: 0.3).1 <= caption.y
}

// ../tags.tests holds that no print or tag is ever in that strip.
test "the ruler and the caption keep to the bottom 15 pixels of the field" {
  set_time_limit(120s)
  tab = known_field("eleventh").open().tab
  for (width, height) in [(1280, 800), (360, 640)] {
    tab.resize(width, height)
    wait(4s)
    field = tab.bounding_box(css("#marks"))
    expect tab.bounding_box(css(".turned")).y >= field.y + field.height - 15.0

    // This morning's prints run down the middle, so there's only the ruler in this corner.
    for up in 16..40 by 2 {
      for x in 10..110 by 3 {
        expect tab.color_at(css("#marks"), F64(x), field.height - F64(up)).a == 0
      }
    }
  }
}

test "on a narrow field, the longest ruler doesn't run into \"Angle unknown\"" {
  set_time_limit(120s)
  tab = known_field("twelfth").open().tab
  tab.resize(568, each(320, 480))

  // The keys are largest when this field lies the long way down the screen.
  for _ in 0..6 { tab.press(".") }
  for _ in 0..4 { tab.click("Closer") }

  // This morning has no prints in the bottom left corner.
  for _ in 0..5 { drag(tab, (20.0, 150.0), (190.0, 20.0)) }
  (field, caption) = (tab.bounding_box(css("#marks")), tab.bounding_box(css(".turned")))
  for x in 0..caption.width.to_int_clamped() by 2 {
    for up in [4.0, 6.0, 9.0] {
      expect tab.color_at(css("#marks"), caption.x - field.x + F64(x), field.height - up).a == 0
    }
  }
}
