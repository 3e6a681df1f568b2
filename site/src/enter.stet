// Enter checks the word. A button that has the focus would take Enter for itself, so typing, the
// keys that move the view, the field and the buttons all give the focus to the word. The trails'
// tabs and the panel under them may keep it, since they pass Enter on to here, as the page does
// when nothing has the focus.
//
// The exceptions are these:
// - Enter presses a button that was reached by Tab. Grid and the view's buttons then keep the
//   focus, so that they can be pressed again, until they're disabled.
// - The header's buttons keep the focus even after a click, and a dialog keeps its keys to itself.
// - When nothing has the focus, Enter with Ctrl, Meta or Alt is left to the browser.
// - An Enter that's held checks only once.
// - For half a second after a word is accepted, `game.submit` checks nothing.
import ./game

pub const word_id = "word"

pub fn focus_word() { Window.focus(word_id) }

// This is what Check does too, whose button may then be disabled.
pub fn check_word() {
  game.submit()
  focus_word()
}

// For a key that no button will take. Unlike `on.keydown.enter`, this works while Shift is down, as
// it is for someone typing capitals.
pub fn check_on_enter(event: KeyEvent) {
  if event.key != "Enter" { return }
  event.prevent_default()

  // An Enter that's held may have been pressed on Closer or Further.
  if not event.repeat { check_word() }
}

// Whether this is a plain Enter that came straight to the page, since nothing has the focus.
pub fn is_stray(event: KeyEvent) -> Bool {
  event.key == "Enter" and event.target_is_self and not (event.ctrl or event.meta or event.alt)
}

// Space and Enter click a button too, but with a count of 0.
pub fn is_by_pointer(click: PointerEvent) -> Bool { click.click_count > 0 }

// For Grid and the view's buttons, which someone who came by Tab may want to press again.
pub fn focus_word_unless_tabbed(click: PointerEvent, is_now_disabled: Bool = false) {
  if is_by_pointer(click) or is_now_disabled { focus_word() }
}
