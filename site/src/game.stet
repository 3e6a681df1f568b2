// The state of the game, and the things that a player can do to it.
import ./keyboard { Letter, Letters }
import ./mornings { Morning }
import ./notices

pub var morning = Morning.first
pub var puzzle = Morning.first.puzzle(0)
pub live field = @puzzle.field

// One uncovered key is enough to show which way up the keyboard is.
pub live is_angle_known = not @morning.is_turned() or @field.swept.size > 0

// The index of the track that the player is working on.
pub var chosen = 0
pub live track = @field.tracks[@chosen]

// What has been typed for each track, so that looking at another loses nothing.
var drafts = Map<Int, Letters>()
pub live draft: Letters = @drafts.get(@chosen) else ""

// The answer to the player's last move, until they start on another.
pub var reply: notices.Notice? = none

pub fn choose(index: Int) {
  @chosen = index
  @reply = none
}

pub fn add_letter(letter: Letter) {
  if @track.answer is not none or @draft.size == @track.trail.word.size { return }
  set_draft("{@draft}{Char(letter)}")
}

pub fn erase_letter() {
  if not @draft.is_empty() { set_draft(@draft[..@draft.size - 1]) }
}

pub fn set_draft(letters: Letters) {
  @drafts[@chosen] = letters
  @reply = none
}

pub fn submit() {
  word = @draft
  if word.is_empty() { return }
  verdict = @puzzle.field.guess(@chosen, word)
  if verdict == :accepted { set_draft("") }
  @reply = notices.of_verdict(verdict, word, @track.trail)
  if verdict == :accepted { @chosen = @field.next_unsolved(@chosen) else @chosen }
}

pub live next_hint = @field.next_hint(@track)

pub fn take_hint() {
  hint = @next_hint else return
  @puzzle.field.take_hint(@chosen)
  @reply = notices.of_hint(hint)
}
