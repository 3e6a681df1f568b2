import test_tabs { BrowserTab, css, wait }
import ./helpers/fields { KnownField, known_field }
import ./helpers/page {
  answer, first_hop, open_game, open_morning, open_save, patterns, press_times, reply, slots,
}
import ./helpers/picture { Picture }
import ./helpers/pixels { has_prints_on, shallow_prints, swept_keys }
import ./helpers/saves {
  save_from_when_words_repeated, saved_progress, saved_turns, turns_from_an_earlier_release,
  unreadable_turns,
}

with test_tabs

fn visit(tab: BrowserTab, number: Int) {
  tab.click("Mornings")
  tab.click(css(".calendar li:nth-of-type({number}) button"))
  wait(400ms)
}

test "the period key goes round without end, and each morning keeps its own turn" {
  set_time_limit(120s)
  picture = known_field("twelfth").open()
  tab = picture.tab
  turned = Picture { ..picture, degrees: -88.0 }
  expect first_hop(tab) == "3.58 left, 4.61 up"
  for presses in [6, 72] {
    press_times(tab, ".", presses)
    expect first_hop(tab) == "0.8 left, 5.78 up" and shallow_prints(turned) == "deov"
  }

  tab.reload()
  wait(400ms)
  expect first_hop(tab) == "0.8 left, 5.78 up" and shallow_prints(turned) == "deov"
  visit(tab, 6)
  expect first_hop(tab) == "2.01 right, 0.08 down"
  press_times(tab, ",", 6)
  expect first_hop(tab) == "1.78 right, 0.94 up"
  visit(tab, 12)
  expect first_hop(tab) == "0.8 left, 5.78 up" and shallow_prints(turned) == "deov"
}

test "a key that's held goes on turning" {
  tab = open_morning("sixth")
  tab.key_down(",")
  for _ in 0..5 { tab.key_repeat(",") }
  tab.key_up(",")
  expect first_hop(tab) == "1.78 right, 0.94 up"
}

test "the first five mornings don't turn, and nor does a finished field" {
  tab = open_morning(each("first", "fifth", "sixth"))
  if tab.is_visible("Angle unknown") {
    for word in ["guava", "apple", "acorn"] { answer(tab, word) }
  }

  before = first_hop(tab)
  press_times(tab, ",", 3)
  expect first_hop(tab) == before and saved_turns(tab) is none
}

test "a turn in one tab shows in another, and leaves its letters, its reply and the save alone" {
  set_time_limit(120s)
  (first, second) = (open_morning("sixth"), open_game())
  answer(second, "grape")
  before = saved_progress(first)
  press_times(first, ",", 6)
  expect first_hop(second) == "1.78 right, 0.94 up"
  expect slots(second) == "GRAPE" and reply(second) == "GRAPE would leave a different trail."
  expect saved_progress(first) == before

  // Each acts before it has had a frame in which to draw the other's change.
  first.press(".")
  answer(second, "guava")
  press_times(first, ".", 5)
  for tab in [first, second] { expect patterns(tab)[0] == "GUAVA" }
  expect first_hop(first) == "2.01 right, 0.08 down"
}

test "a move in one tab brings another back to the whole field" {
  (first, second) = (open_game(), open_game())
  second.press("+")
  expect second.is_enabled("Further") and first.is_disabled("Further")
  first.click("Hint")
  wait(400ms)
  expect second.is_disabled("Further")
}

test "a turn that an earlier release saved is still read" {
  tab = open_morning("sixth")
  tab.store(:local, "turns", turns_from_an_earlier_release)
  tab.reload()
  expect first_hop(tab) == "1.78 right, 0.94 up"
}

test "a turn that can't be read costs no progress, and the view turns when storage is full" {
  tab = open_morning("sixth")
  answer(tab, "guava")
  tab.store(:local, "turns", unreadable_turns)
  tab.reload()
  tab.press("up")
  expect patterns(tab)[0] == "GUAVA" and first_hop(tab) == "2.01 right, 0.08 down"
  tab.set_storage_full(true)
  press_times(tab, ",", 6)
  expect first_hop(tab) == "1.78 right, 0.94 up"
}

test "Shift and an arrow slide a closer view as far as its edge, and choose no trail" {
  set_time_limit(120s)
  picture = known_field("twelfth").open()
  tab = picture.tab
  press_times(tab, "shift+left", 2)
  expect has_prints_on(picture, "dove")
  press_times(tab, "+", 2)
  for (key, times, slid) in [
    ("right", 1, (0.05, 0.0)),
    ("down", 7, (0.05, 0.25)),
    ("left", 3, (-0.1, 0.25)),
    ("up", 12, (-0.1, -0.25)),
    ("left", 7, (-0.25, -0.25)),
  ] {
    // The tabs have arrow keys of their own.
    tab.focus(css("[aria-selected=true]"))
    press_times(tab, "shift+{key}", times)
    expect has_prints_on(Picture { ..picture, scale: 2.0, slid }, "dove")
    expect first_hop(tab) == "3.58 left, 4.61 up"
  }
}

test "typing, a miss and choosing a trail leave the view alone, and it leaves them alone" {
  set_time_limit(120s)
  picture = known_field("twelfth").open()
  tab = picture.tab
  answer(tab, "wren")
  for key in ["+", ".", "+", "shift+up", "-", "shift+down", ",", "-"] {
    tab.press(key)
    expect slots(tab) == "WREN" and reply(tab) == "WREN would leave a different trail."
  }

  press_times(tab, ".", 6)
  tab.press("+")
  answer(tab, "hawk")
  picture.choose(3)
  expect has_prints_on(Picture { ..picture, degrees: -88.0, scale: 1.5 }, "per")
}

test "a hint, an accepted word, a reload and a visit bring back the whole field, at the same turn" {
  set_time_limit(120s)
  picture = Picture { ..known_field("twelfth").open(), degrees: -88.0 }
  tab = picture.tab
  press_times(tab, ".", 6)
  for way in ["reload", "visit", "hint", "answer"] {
    press_times(tab, "+", 3)
    tab.press("shift+up")
    expect tab.is_enabled("Further")
    match way {
      "reload" => tab.reload()
      "visit" => for number in [1, 12] { visit(tab, number) }
      "hint" => tab.click("Hint")
      else => {
        picture.choose(1)
        answer(tab, "dove")
      }
    }

    picture.choose(4)
    expect tab.is_disabled("Further") and shallow_prints(picture) == "agmp"
  }
}

test "an old save opens unturned, and after Upright and Closer it reloads upright and whole" {
  set_time_limit(120s)
  tab = open_save(save_from_when_words_repeated)
  trails = "plane bridge rou-te railw-ay"
  picture = KnownField { morning: "ninth", snowfall: 1, degrees: -105, trails }.shown_in(tab)
  expect swept_keys(picture) == "aelnp"
  for label in ["Upright", "Closer"] { tab.click(label) }
  tab.reload()
  wait(400ms)
  expect swept_keys(Picture { ..picture, degrees: 0.0 }) == "aelnp"
  expect tab.is_disabled("Further") and patterns(tab)[0] == "PLANE"
  for word in ["bridge", "route", "railway"] { answer(tab, word) }
  expect tab.texts(css(".awards .won")) == ["All read", "No misses", "No hints"]
  expect tab.is_visible("The keyboard was turned 105° counterclockwise.")
}
