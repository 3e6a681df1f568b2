// Plays the game as a person would, and reads what the page says.
import test_tabs { BrowserTab, css, open_blank_tab, open_tab, wait }
import ./saves { save_on }

pub fn open_game() -> BrowserTab {
  tab = open_tab("/")
  tab.set_frame_rate(5)
  wait(400ms)
  tab
}

pub fn open_save(progress: Str, has_touch: Bool = false) -> BrowserTab {
  tab = open_blank_tab()
  if has_touch { tab.add_touch_screen() }
  tab.store(:local, "tracks", progress)
  tab.visit("/")
  tab.set_frame_rate(5)
  wait(400ms)
  tab
}

// Opens the page for someone who was last on this morning, such as "sixth".
pub fn open_morning(name: Str, snowfall: Int = 0, has_touch: Bool = false) -> BrowserTab {
  open_save(save_on(name, snowfall), has_touch: has_touch)
}

// SNOW is ready to be checked, and COLD has been left in the trail after it.
pub fn open_with_two_words() -> BrowserTab {
  tab = open_morning("first", has_touch: true)
  choose_trail(tab, 2)
  type_letters(tab, "cold")
  choose_trail(tab, 1)
  type_letters(tab, "snow")
  tab
}

pub fn type_letters(tab: BrowserTab, letters: Str) {
  for letter in letters.chars { tab.press("{letter}") }
}

pub fn answer(tab: BrowserTab, word: Str) {
  type_letters(tab, word)
  tab.press("enter")
}

pub fn press_times(tab: BrowserTab, key: Str, times: Int) {
  for _ in 0..times { tab.press(key) }
  wait(400ms)
}

pub fn trail_tab(number: Int) -> Text { css("[role=tab]:nth-of-type({number})") }

pub fn choose_trail(tab: BrowserTab, number: Int) { tab.click(trail_tab(number)) }

// The number of the trail whose tab is selected, from a name such as "Trail 2: 4 letters".
pub fn chosen_trail(tab: BrowserTab) -> Int {
  [name] = tab.texts(css("[aria-selected=true] .sr-only")) else panic("one tab should be selected")
  name.cut(':').0.strip_prefix("Trail ")?.to_int() else panic("that isn't a trail's name")
}

pub fn press_grid(tab: BrowserTab) {
  tab.click("Grid")
  wait(400ms)
}

pub fn drag(tab: BrowserTab, from: (F64, F64), to: (F64, F64), is_touch: Bool = false) {
  if is_touch {
    tab.finger_down(css("#marks"), from.0, from.1)
    tab.finger_move(css("#marks"), to.0, to.1)
    tab.finger_up()
  } else {
    tab.point_at(css("#marks"), from.0, from.1)
    tab.pointer_down()
    tab.point_at(css("#marks"), to.0, to.1)
    tab.pointer_up()
  }

  wait(400ms)
}

pub fn slots(tab: BrowserTab) -> Text {
  tab.texts(css(".slots li")).map(letter => if letter.is_empty() { "_" } else { letter }).join("")
}

pub fn patterns(tab: BrowserTab) -> List<Text> { tab.texts(css(".pattern")) }

pub fn reply(tab: BrowserTab) -> Text { tab.texts(css(".reply")).join("") }

// What a screen reader is told of the chosen trail's first hop, such as "2 right, 1 up".
pub fn first_hop(tab: BrowserTab) -> Text {
  hop = tab.name_of(css("#marks")).split_text(" Hop ").list()[1]
  "{"{hop} ".cut_text(". ").0}"
}
