// A word game in which the player reads a robin's tracks across a snow-covered keyboard.
import browser
import icons { Icon }
import widgets/shortcuts
import widgets/tooltips
import ./calendar { Calendar }
import ./commands { Shortcut, commands, other_pluses, slide_for }
import ./desk { Desk }
import ./enter
import ./game
import ./help { Help }
import ./keyboard { Letter }
import ./looking
import ./mornings { Morning }
import ./progress { Progress }
import ./snowfield { Snowfield }
import ./sound

// Looking is free. Misses, hints and stars all come from recorded moves, and only checking a word
// or taking a hint records one.
claim never uses Progress.record except [game.submit, game.take_hint]

type Sheet = calendar | help

var open_sheet: Sheet? = none
var listener = shortcuts.Listener()

fn type_key(event: KeyEvent) {
  if event.ctrl or event.meta or event.alt { return }
  key = event.key.lower_ascii()
  if key == "backspace" {
    game.erase_letter()
  } else if key.size == 1 and Letter.of(key[0]) is some(letter) {
    game.add_letter(letter)
  } else {
    return
  }

  event.prevent_default()
  enter.focus_word()
}

fn run(shortcut: Shortcut) {
  count = game.field.tracks.size
  match shortcut {
    :next_trail => game.choose((game.chosen + 1) % count)
    :previous_trail => game.choose((game.chosen + count - 1) % count)
    :clear_word => game.set_draft("")
    :look(change) => {
      looking.move(change)
      enter.focus_word()
    }
    :help => @open_sheet = :help
  }
}

// This hears a key before the tabs do, since they'd take it for a plain arrow.
fn slide_by_arrow(event: KeyboardEvent) {
  if not event.shift_key or event.ctrl_key or event.meta_key or event.alt_key { return }
  if @open_sheet is not none or looking.viewpoint.is_whole() { return }
  run(:look(slide_for(event.key) else return))
  event.prevent_default()
  event.stop_propagation()
}

view Page() {
  <main
    class="dark game"
    on.mount={window.on_keydown(key => slide_by_arrow(key), capture: true)}
    on.keydown={
      if @listener.press(event, commands + other_pluses) is some(shortcut) {
        run(shortcut)
      } else if enter.is_stray(event) {
        enter.check_on_enter(event)
        enter.focus_word()
      } else {
        type_key(event)
      }
    }
  >
    <Header/>
    <Snowfield/>
    <div class="desk"><Desk/></div>
    if @open_sheet == :calendar { <Calendar on.close={@open_sheet = none}/> }
    if @open_sheet == :help { <Help on.close={@open_sheet = none}/> }
    <tooltips.Tooltips/>
  </main>
}

view Header() {
  <header>
    <h1>"Tracks Across the Keyboard"</h1>
    <hgroup>
      <p>"Morning {game.morning.number()} of {Morning.all.size}"</p>
      <h2>{game.morning.theme.clue}</h2>
    </hgroup>
    <nav aria-label="Game">
      <HeaderButton label="Mornings" icon={icons.calendar_days} on.click={@open_sheet = :calendar}/>
      <HeaderButton
        label={if sound.is_muted { "Turn sound on" } else { "Turn sound off" }}
        icon={if sound.is_muted { icons.volume_x } else { icons.volume_2 }}
        on.click={sound.toggle()}
      />
      <HeaderButton
        label="How to play"
        icon={icons.circle_question_mark}
        on.click={@open_sheet = :help}
      />
    </nav>
  </header>
}

view HeaderButton(label: Str, icon: icons.Drawing, ...button) {
  <button class="ghost icon" aria-label={label} data-tip={label} ...><Icon name={icon}/></button>
}
