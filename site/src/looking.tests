import test_tabs { BrowserTab, css, wait }
import ./helpers {
  Picture, answer, first_hop, first_snowfalls, open_game, open_morning, patterns, press_times,
  reply, slots, type_letters,
}

with test_tabs

fn visit(tab: BrowserTab, number: Int) {
  tab.click("Mornings")
  tab.click(css(".calendar li:nth-of-type({number}) button"))
  wait(400ms)
}

test "the period key goes round without end, and each morning keeps its own turn" {
  set_time_limit(120s)
  picture = first_snowfalls[11].open()
  tab = picture.tab
  turned = Picture { ..picture, degrees: -88.0 }
  expect first_hop(tab) == "3.58 left, 4.61 up"
  for presses in [6, 72] {
    press_times(tab, ".", presses)
    expect first_hop(tab) == "0.8 left, 5.78 up" and turned.shallow_prints() == "deov"
  }

  tab.reload()
  wait(400ms)
  expect first_hop(tab) == "0.8 left, 5.78 up" and turned.shallow_prints() == "deov"
  visit(tab, 6)
  expect first_hop(tab) == "2.01 right, 0.08 down"
  press_times(tab, ",", 6)
  expect first_hop(tab) == "1.78 right, 0.94 up"
  visit(tab, 12)
  expect first_hop(tab) == "0.8 left, 5.78 up" and turned.shallow_prints() == "deov"
}

test "a key that's held goes on turning" {
  tab = open_morning("sixth")
  tab.key_down(",")
  for _ in 0..5 { tab.key_repeat(",") }
  tab.key_up(",")
  expect first_hop(tab) == "1.78 right, 0.94 up"
}

test "the first five mornings don't turn, and nor does a finished field" {
  tab = open_morning(each("first", "fifth", "sixth"))
  if tab.is_visible("Angle unknown") {
    for word in ["guava", "apple", "acorn"] { answer(tab, word) }
  }

  before = first_hop(tab)
  press_times(tab, ",", 3)
  expect first_hop(tab) == before and tab.stored(:local, "turns") is none
}

test "a turn in one tab shows in another, and leaves its letters, its reply and the save alone" {
  set_time_limit(120s)
  (first, second) = (open_morning("sixth"), open_game())
  answer(second, "grape")
  before = first.stored(:local, "tracks")
  press_times(first, ",", 6)
  expect first_hop(second) == "1.78 right, 0.94 up"
  expect slots(second) == "GRAPE" and reply(second) == "GRAPE would leave a different trail."
  expect first.stored(:local, "tracks") == before

  // Each acts before it has had a frame in which to draw the other's change.
  first.press(".")
  answer(second, "guava")
  press_times(first, ".", 5)
  for tab in [first, second] { expect patterns(tab)[0] == "GUAVA" }
  expect first_hop(first) == "2.01 right, 0.08 down"
}

test "a turn that can't be read costs no progress, and the view turns when storage is full" {
  tab = open_morning("sixth")
  answer(tab, "guava")
  tab.store(:local, "turns", `{"mornings":[["sixth",{"snowfall":0,"turn":360}]]}`)
  tab.reload()
  tab.press("up")
  expect patterns(tab)[0] == "GUAVA" and first_hop(tab) == "2.01 right, 0.08 down"
  tab.set_storage_full(true)
  press_times(tab, ",", 6)
  expect first_hop(tab) == "1.78 right, 0.94 up"
}
