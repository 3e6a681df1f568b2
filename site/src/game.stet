// The state of the game, and the things that a player can do to it.
import storage
import ./keyboard { Letter, Letters }
import ./looking
import ./mornings { Morning }
import ./notices
import ./progress { Move, Progress, replay }
import ./sound
import ./trail { Trail }

live saved = storage.slot("tracks", Progress(), on.outside_change: look_again())
pub live so_far = @saved.value

// Each tab can be on its own morning.
pub var morning = @so_far.last_morning

// This goes up whenever the field is replaced, so that the picture knows to start again.
pub var openings = 0

pub live snowfall = @so_far.diary(@morning).snowfall
live untouched = @morning.puzzle(@snowfall)
pub live puzzle = replay(@untouched, @so_far.diary(@morning).moves)
pub live field = @puzzle.field
pub live is_angle_known = @puzzle.is_angle_known()

// The index of the track that the player is working on.
pub var chosen = first_unsolved()
pub live track = @field.tracks[@chosen]
pub live next_hint = @field.next_hint(@track)

// What has been typed for each trail, so that looking at another loses nothing.
var drafts = Map<Trail, Letters>()
pub live draft: Letters = if @track.answer is none { @drafts.get(@track.trail) else "" } else { "" }

// The answer to the player's last move, until they start on another.
pub var reply: notices.Notice? = none

// An accepted word moves on to the next trail, whose letters a double press would then check. So
// nothing is checked while this runs, and typing, erasing or choosing a trail stops it.
action pause_checking() {
  restart if running

  await sleep(500ms)
}

pub fn end_pause() { pause_checking.stop() }

fn first_unsolved() -> Int { @field.next_unsolved(-1) else 0 }

fn look_again() {
  @openings += 1
  @reply = none
  looking.show_whole_field()
}

pub fn open(next: Morning) {
  @morning = next
  @saved.change(it => it.open(next))
  choose(first_unsolved())
  look_again()
}

pub fn let_it_snow() {
  today = @morning
  @saved.change(it => it.let_it_snow(today))
  open(today)
}

pub fn choose(index: Int) {
  @chosen = index
  @reply = none
  end_pause()
}

// When every box is full, a letter starts a new word.
pub fn add_letter(letter: Letter) {
  if @track.answer is not none { return }
  is_full = @draft.size == @track.trail.word.size
  set_draft("{if is_full { "" } else { @draft }}{Char(letter)}")
  sound.tap(letter)
}

pub fn erase_letter() {
  if not @draft.is_empty() { set_draft(@draft[..@draft.size - 1]) }
}

pub fn set_draft(letters: Letters) {
  @drafts[@track.trail] = letters
  @reply = none
  end_pause()
}

pub fn submit() {
  word = @draft
  if word.is_empty() or pause_checking.running { return }
  var after = copy @field
  verdict = after.guess(@chosen, word)
  if after != @field { record(:guess(@chosen, word)) }
  notice = notices.of_verdict(verdict, word, @track.trail)
  if verdict == :accepted {
    set_draft("")
    choose(@field.next_unsolved(@chosen) else @chosen)
    pause_checking()
    looking.show_whole_field()
    sound.sing(word)
  } else {
    sound.refuse()
  }

  @reply = notice
}

pub fn take_hint() {
  hint = @next_hint else return
  record(:hint(@chosen))
  @reply = notices.of_hint(hint)
  looking.show_whole_field()
}

fn record(move: Move) {
  today = @morning
  @saved.change(it => it.record(today, move))
}
