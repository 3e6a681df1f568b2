import test_tabs { BrowserTab, css, wait }
import ./helpers/fields { first_fields }
import ./helpers/page {
  answer, choose_trail, open_game, open_morning, patterns, reply, type_letters,
}
import ./helpers/windows { smallest_windows, tight_windows }

with test_tabs

test "the busiest morning fits the window, on a phone either way up and on a laptop" {
  (width, height) = each((360, 640), (844, 390), (1024, 640))
  tab = open_morning("twelfth")
  tab.resize(width, height)
  answer(tab, "dove")
  expect not tab.overflows_horizontally(css("html"))
  check = tab.bounding_box("Check")
  expect check.y + check.height <= F64(height)
  expect tab.bounding_box(css("#marks")).height >= 240.0
}

// Every match is wholly inside a window of this size.
fn expect_inside(tab: BrowserTab, target: Str, width: Int, height: Int) {
  outside = tab.bounding_boxes(target).filter(box => {
    box.x < 0.0 or box.y < 0.0 or box.x + box.width > F64(width) or box.y + box.height > F64(height)
  })

  expect (width, height, target, outside) == (width, height, target, [])
}

test "on a small phone, a word can be tapped out and checked without scrolling" {
  set_time_limit(120s)
  tab = open_game()
  for (width, height) in [(320, 568), (360, 560), (568, 320), (667, 331), (375, 553)] {
    tab.resize(width, height)
    for button in ["Hint", "Check"] { expect_inside(tab, button, width, height) }
  }

  for key in ["S", "N", "O", "W", "Check"] {
    expect_inside(tab, key, 375, 553)
    tab.click(key)
  }

  expect patterns(tab)[0] == "SNOW"
}

test "on the smallest phone either way up, the last morning is in sight from start to finish" {
  set_time_limit(120s)
  (width, height) = each((568, 320), (320, 568))
  tab = open_morning("twelfth")
  tab.resize(width, height)
  for part in ["#marks", "[role=tab]", ".slots li", ".reply", ".keypad button", ".actions button"] {
    expect_inside(tab, css(part), width, height)
  }

  for word in ["dove", "peacock", "perch", "magpie", "toucan"] { answer(tab, word) }
  for target in [css(".awards li"), "Fresh snow"] { expect_inside(tab, target, width, height) }
}

const blocks = ".game > header, #marks, [role=tab], .slots, .reply, .keypad, .ending, .actions"

// There's nothing to scroll to, and no room was made by piling things up or squeezing them.
fn expect_in_sight(tab: BrowserTab, windows: [(Int, Int)]) {
  for (width, height) in windows {
    tab.resize(width, height)
    expect_inside(tab, css(".game, {blocks}, .game button, .game li, .game p"), width, height)
    boxes = tab.bounding_boxes(css(blocks))
    for at, box in boxes {
      expect (width, height, boxes[..at].filter(other => other.overlaps(box)))
        == (width, height, [])
    }

    expect (width, height, tab.overflows_horizontally(css("h1, h2, .track, .awards li")))
      == (width, height, false)
    expect tab.bounding_box(css("#marks")).height >= 180.0
    expect tab.bounding_boxes(css(".keypad button, .actions button")).all(box => box.width >= 30.0)
  }
}

// The last morning has the most to show, and this snowfall of it has the longest words of 3,000.
const longest_words: List<Text> = ["starling", "feather", "pheasant", "bluebird", "warbler"]

// A touch screen has larger buttons.
test "the busiest field is in sight in every layout, when it's new, nearly read and finished" {
  set_time_limit(240s)
  tab = open_morning("twelfth", snowfall: 231, has_touch: each(false, true))
  tab.set_reduced_motion(true)
  expect_in_sight(tab, tight_windows)
  for word in longest_words[..4] { answer(tab, word) }
  expect_in_sight(tab, tight_windows)
  answer(tab, longest_words[4])
  expect tab.is_visible("Fresh snow")
  expect_in_sight(tab, tight_windows)
}

test "the first morning's story doesn't push anything out of sight, in any layout" {
  set_time_limit(120s)
  expect_in_sight(open_morning("first", has_touch: true), tight_windows)
}

test "on the smallest phones, every morning is in sight when it's new and when it's finished" {
  set_time_limit(120s)
  known = each(first_fields)
  tab = open_morning(known.morning, has_touch: true)
  expect_in_sight(tab, smallest_windows)
  for word in known.words() { answer(tab, word) }
  expect tab.is_visible("Fresh snow")
  expect_in_sight(tab, smallest_windows)
}

test "on the smallest phones, the game is in sight with each kind of reply" {
  set_time_limit(120s)
  tab = open_morning("twelfth", snowfall: 231, has_touch: true)
  for word in ["w", "wwwwwwww", "mushroom", "starling", "seaweed"] {
    tab.press("escape")
    answer(tab, word)
    expect_in_sight(tab, smallest_windows)
  }

  for number in [1, 4] {
    choose_trail(tab, number)
    expect_in_sight(tab, smallest_windows)
  }

  while not tab.is_disabled("Hint") {
    tab.click("Hint")
    expect_in_sight(tab, smallest_windows)
  }

  answer(tab, "bluebell")
  expect reply(tab) == "BLUEBELL fits too! The robin was writing BLUEBIRD."
  expect_in_sight(tab, smallest_windows)
}

test "on a small phone that's on its side, the keypad is beside the field" {
  tab = open_game()
  tab.resize(568, 320)
  (field, q) = (tab.bounding_box(css(".field")), tab.bounding_box("Q"))
  expect q.x >= field.x + field.width and q.y + q.height <= 320.0
}

// These are on both sides of each size at which the style sheet rearranges the page.
test "in any window the field and the desk share its width, and the keys are big enough to tap" {
  set_time_limit(120s)
  tab = open_morning("twelfth")
  for width in [320, 480, 559, 560, 608, 609, 832, 833, 1280] {
    for height in [200, 320, 384, 385, 416, 417, 624, 625, 900] {
      tab.resize(width, height)
      (field, desk) = (tab.bounding_box(css(".field")), tab.bounding_box(css(".desk")))
      expect not tab.overflows_horizontally(css("html"))
      expect max(field.x + field.width, desk.x + desk.width).is_near(F64(width), 1.0)
      expect field.width >= 230.0 and field.height >= 180.0
      expect tab.bounding_box("Q").width >= 30.0
    }
  }
}

test "the keypad has the buried keyboard's shape, so that hops can be compared by eye" {
  tab = open_game()
  (q, m) = (tab.bounding_box("Q"), tab.bounding_box("M"))
  expect ((m.x - q.x) / q.width).is_near(6.75, 0.02) and ((m.y - q.y) / q.width).is_near(2.0, 0.02)
}

test "each key of the keypad is labeled with the letter that it types" {
  set_time_limit(120s)
  tab = open_game()
  letters = "QWERTYUIOPASDFGHJKLZXCVBNM"
  expect tab.texts(css(".keypad button")).join("") == letters
  for four in letters.bytes.chunks(4) {
    tab.press("escape")
    for letter in four { tab.click("{Char(letter)}") }
    expect tab.texts(css(".slots .typed")).join("") == four.utf8_lossy()
  }
}

test "clicking and typing at random breaks nothing" {
  set_time_limit(120s)
  tab = open_morning("eleventh")
  tab.run_random_steps(40)
  wait(1s)
}

test "a doubled letter's two boxes are sunken" {
  tab = open_game()
  choose_trail(tab, 3)
  type_letters(tab, "abcde")
  expect tab.texts(css(".slots .deep")) == ["D", "E"]
}

test "the keypad joins the typed keys, stopping short of their letters" {
  tab = open_game()
  type_letters(tab, "sl")
  ends = ["x1", "y1", "x2", "y2"].map(
    name => (tab.attribute(css(".typed-hops line"), name) else "").to_float()
  )
  expect ends == [6.2, 4.0, 31.8, 4.0]
}
