// A word game in which the player reads a robin's tracks across a snow-covered keyboard.
import icons { Icon }
import widgets/tooltips
import ./calendar { Calendar }
import ./desk { Desk }
import ./game
import ./keyboard { Letter }
import ./mornings { Morning }
import ./snowfield { Snowfield }

var is_calendar_open = false

// Typing moves the focus to the word, so that Enter checks it and doesn't press the last button.
fn type_key(event: KeyEvent) {
  if event.ctrl or event.meta or event.alt { return }
  key = event.key.lower_ascii()
  if key == "backspace" {
    game.erase_letter()
  } else if key == "enter" and event.target_is_self {
    game.submit()
  } else if key.size == 1 and Letter.of(key[0]) is some(letter) {
    game.add_letter(letter)
  } else {
    return
  }

  event.prevent_default()
  Window.focus("word")
}

view Page() {
  <main class="dark game" on.keydown={type_key(event)}>
    <header>
      <h1>"Tracks Across the Keyboard"</h1>
      <hgroup>
        <p>"Morning {game.morning.number()} of {Morning.all.size}"</p>
        <h2>{game.morning.theme.clue}</h2>
      </hgroup>
      <nav aria-label="Game">
        <button
          class="ghost icon"
          aria-label="Mornings"
          data-tip="Mornings"
          on.click={@is_calendar_open = true}
        >
          <Icon name={icons.calendar_days}/>
        </button>
      </nav>
    </header>
    <Snowfield/>
    <div class="desk"><Desk/></div>
    if @is_calendar_open { <Calendar on.close={@is_calendar_open = false}/> }
    <tooltips.Tooltips/>
  </main>
}
