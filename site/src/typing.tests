// Whatever a player does at the desk, the boxes hold what they typed, and that's what is checked.
import random
import test_tabs { BrowserTab, css, wait }
import ./helpers/page { choose_trail, chosen_trail, open_game, reply, type_letters }
import ./words { built_in }

with test_tabs

const answers: List<Text> = ["snow", "wind", "chill"]

// These are the right length, so each is a miss if it's checked.
const wrong_words: List<Text> = ["cold", "warm", "frost"]

type Step =
  | type_answer
  | type_wrong_word
  | type_letter
  | tap_letter
  | erase
  | clear
  | hint
  | choose(Int)
  | look_closer
  | wait(Duration)
  | enter
  | check

const steps: List<Step> = [
  :type_answer, :type_wrong_word, :type_letter, :tap_letter, :erase, :clear, :hint, :choose(0),
  :choose(1), :choose(2), :look_closer, :wait(490ms), :wait(510ms), :enter, :check,
]

// The first morning, as README.md tells it.
type Model {
  chosen: Int = 0,
  typed: List<Text> = ["", "", ""],
  solved: Set<Int> = Set(),
  misses: Set<(Int, Text)> = Set(),
  // How much longer Check and Enter do nothing.
  pause: Duration = 0s,
}

fn Model.add(edit self, letters: Str) {
  @pause = 0s
  if @solved.has(@chosen) { return }
  for letter in letters.chars {
    if @typed[@chosen].size == answers[@chosen].size { @typed[@chosen] = "" }
    @typed[@chosen].push_char(letter)
  }
}

fn Model.check(edit self) {
  word = copy @typed[@chosen]
  if word == answers[@chosen] {
    @solved.add(@chosen)
    @pause = 500ms
    @typed[@chosen] = ""
    onward = [1, 2].map(step => (@chosen + step) % 3)
    @chosen = onward.first_where(at => not @solved.has(at)) else @chosen
  } else if word.size == answers[@chosen].size and built_in.any(known => known == word) {
    @misses.add((@chosen, word))
  }
}

fn press_if_enabled(tab: BrowserTab, button: Str) {
  if tab.is_enabled(button) { tab.click(button) }
}

// Takes the step on the page and in the model, which then have to agree.
fn Model.play(edit self, tab: BrowserTab, step: Step) {
  match step {
    :type_answer => @type(tab, answers[@chosen])
    :type_wrong_word => @type(tab, wrong_words[@chosen])
    :type_letter => @type(tab, "x")
    :tap_letter => {
      tab.click("Q")
      @add("q")
    }
    :erase => {
      tab.press("backspace")
      @pause = 0s
      @typed[@chosen].truncate(max(@typed[@chosen].size - 1, 0))
    }
    :clear => {
      tab.press("escape")
      @pause = 0s
      @typed[@chosen] = ""
    }
    :hint => press_if_enabled(tab, "Hint")
    :choose(index) => {
      choose_trail(tab, index + 1)
      @pause = 0s
      @chosen = index
    }
    :look_closer => tab.press("=")
    :wait(time) => {
      wait(time)
      @pause -= time
    }
    :enter | :check => {
      (word, before) = (@typed[@chosen].upper_ascii(), reply(tab))
      if step == :enter { tab.press("enter") } else { press_if_enabled(tab, "Check") }
      if word.is_empty() or @pause > 0s {
        expect reply(tab) == before
      } else {
        expect reply(tab).contains(if word.size < answers[@chosen].size { "needs" } else { word })
        @check()
      }
    }
  }

  expect chosen_trail(tab) == @chosen + 1
  expect tab.texts(css(".slots .typed")).join("") == @typed[@chosen].upper_ascii()
}

fn Model.type(edit self, tab: BrowserTab, letters: Str) {
  type_letters(tab, letters)
  @add(letters)
}

// Each trail starts with a wrong word left in it, which is what could cost an unearned miss.
fn play_morning(script: [Step]) {
  tab = open_game()
  var model = Model {}
  for index in [2, 1, 0] {
    for step in [Step.choose(index), :type_wrong_word] { model.play(tab, step) }
  }

  for step in script {
    if model.solved.size < 3 { model.play(tab, step) }
  }

  for index in 0..3 {
    if model.solved.has(index) { continue }
    for step in [Step.choose(index), :clear, :type_answer, :enter] { model.play(tab, step) }
  }

  count = model.misses.size
  expect tab.texts(css(".awards li"))[1]
    == if count == 0 { "No misses" } else { count.with_noun("miss", "misses") }
}

test "the boxes and the misses agree with a plain model, whatever is pressed" {
  set_time_limit(120s)
  var rng = random.new(each(0..8))
  play_morning(List.filled_by(40, _ => steps[rng.below(steps.size)]))
}

test "they agree whatever comes between an accepted word and the next check" {
  set_time_limit(120s)
  play_morning([:type_answer, :check, each(steps), :enter])
}
