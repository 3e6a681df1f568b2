import test_tabs { wait }
import ../helpers/colors { cream, inks, is_about, line_blue }
import ../helpers/fields { KnownField, first_fields, known_field, other_turns }
import ../helpers/page { answer, choose_trail }
import ../helpers/pixels {
  color_along_hop, color_at, color_facing, deep_prints, faint_prints, letters_of, letters_where,
  shallow_prints, swept_keys,
}

with test_tabs

fn doubled(letters: Str) -> Text {
  letters_of(letters.bytes.filter(it => letters.bytes.contains([it, it])).utf8_lossy())
}

fn without(letters: Str, left_out: Str) -> Text {
  letters_of(letters.bytes.filter(it => not left_out.has(it)).utf8_lossy())
}

test "each print is drawn over the key for its letter, and the chosen trail's stand out" {
  picture = known_field("first").open()
  expect shallow_prints(picture) == "nosw"
  expect deep_prints(picture) == ""
  expect faint_prints(picture) == "cdhil"
  expect color_at(picture, 'e').a == 0 and color_at(picture, 'm').a == 0
}

test "a doubled letter's print is drawn deeper" {
  picture = known_field("first").open()
  choose_trail(picture.tab, 3)
  wait(400ms)
  expect shallow_prints(picture) == "chi"
  expect deep_prints(picture) == "l"
}

test "on every morning, each trail's prints are on its keys, and only doubled letters' are deep" {
  set_time_limit(120s)
  known = each(first_fields + other_turns)
  picture = known.open()
  for at, landed in known.landed() {
    picture.choose(at + 1)
    expect deep_prints(picture) == doubled(landed)
    expect shallow_prints(picture) == without(landed, doubled(landed))
    expect faint_prints(picture) == without(picture.letters, landed)
  }
}

test "a doubled letter's print stays deep once its key is swept" {
  picture = known_field("first").open()
  picture.choose(3)
  for _ in 0..4 { picture.tab.click("Hint") }
  wait(2s)
  expect swept_keys(picture) == "chil"
  expect deep_prints(picture) == "l" and shallow_prints(picture) == "chi"
}

test "a doubled letter's print stays deep when the trail comes back to its key" {
  picture = KnownField { morning: "third", snowfall: 24, trails: "stove cheese sau-cer" }.open()
  picture.choose(2)
  expect deep_prints(picture) == "e" and shallow_prints(picture) == "chs"
}

test "a doubled letter's print is deep when the trail has been on its key before" {
  picture = KnownField {
    morning: "eighth",
    snowfall: 22,
    degrees: 66,
    trails: "lullaby drum waltz bass-oon",
  }.open()

  expect deep_prints(picture) == "l" and shallow_prints(picture) == "abuy"
}

// A deep print is the wider, so it would show round the edge of a shallow one that covered it.
test "another trail's deep print doesn't show from under one of the chosen trail's" {
  picture = known_field("second").open()

  // LLAMA's L is deep, and WOLF's isn't.
  expect color_at(picture, 'l', dy: -0.36).a > 0
  picture.choose(3)
  expect color_at(picture, 'l', dy: -0.36).a == 0
}

test "a doubled letter's print is the darker on a trail that isn't chosen, too" {
  picture = known_field("first").open()
  expect letters_where(picture, 0.0, 0.0, color => 80 < color.a < 250 and color.r < 130) == "l"
}

test "the missing letters of an interrupted trail leave no prints" {
  // The third trail is the COOK of COOKIE.
  picture = known_field("third").open()
  choose_trail(picture.tab, 3)
  wait(400ms)
  expect shallow_prints(picture) == "ck" and deep_prints(picture) == "o"
  expect color_at(picture, 'i', dy: -0.2).a < 255
}

test "wing marks are drawn beside the last print of an interrupted trail, and no other" {
  picture = known_field("third").open()
  choose_trail(picture.tab, 3)
  wait(400ms)
  around = [-0.2, -0.15, -0.1, -0.05]
  expect around.any(dy => color_at(picture, 'k', dx: -0.55, dy: dy).a > 0)
  expect not around.any(dy => color_at(picture, 'c', dx: -0.55, dy: dy).a > 0)
}

test "an arrow in the trail's color follows each hop, whichever way the keyboard is turned" {
  set_time_limit(120s)
  known = each(other_turns)
  picture = known.open()
  picture.choose(3)
  landed = known.landed()[2]
  for at in 1..landed.size {
    expect color_along_hop(picture, landed[at - 1], landed[at]) == inks[2]
  }
}

test "the arrowheads and the toes point the way that the robin went" {
  set_time_limit(120s)
  known = each(known_field("first"), known_field("twelfth"), known_field("sixth", snowfall: 4))
  picture = known.open_sharply()
  word = known.landed()[0]
  for (from, to) in [(word[0], word[1]), (word[word.size - 2], word[word.size - 1])] {
    expect color_along_hop(picture, from, to, ahead: -0.04, left: 0.075) == inks[0]
    expect color_along_hop(picture, from, to, ahead: 0.17, left: 0.075) != inks[0]

    // These are along each foot's middle toe, which an arrow may cross.
    for left in [-0.122, 0.122] {
      toe = [0.11, 0.14, 0.17].map(ahead => color_facing(picture, from, to, ahead, left))
      expect toe.any(color => is_about(color, line_blue))
    }
  }
}

test "a solved trail's prints are swept away, even while it's chosen" {
  picture = known_field("first").open()
  answer(picture.tab, "snow")
  wait(4s)
  picture.choose(1)
  expect shallow_prints(picture) == "" and swept_keys(picture) == "nosw"
}

test "another trail's print doesn't cover a swept key" {
  picture = known_field("first").open()
  answer(picture.tab, "snow")
  choose_trail(picture.tab, 3)
  wait(4s)
  expect color_at(picture, 'n', dy: 0.19) == cream
}
