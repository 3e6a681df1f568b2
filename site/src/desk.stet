// The controls beside the field: the trails to choose from, and the word being typed.
import icons { Icon }
import widgets/tabs
import ./field { Track }
import ./game
import ./keyboard { Letter }
import ./keypad { Keypad }
import ./notices
import ./paint/trails { trail_colors }

// The focus goes back to the word, since Check is disabled once a word is accepted.
fn check_word() {
  game.submit()
  Window.focus("word")
}

pub view Desk() {
  <tabs.Tabs
    id="trails"
    aria-label="Trails"
    items={List.filled_by(game.field.tracks.size, index => index)}
    selected={game.chosen}
    on.select={game.choose(value)}
    on.keydown={
      if event.key == "Enter" {
        event.prevent_default()
        check_word()
      }
    }
  >
    view label(index) {
      if game.field.tracks.get(index) is some(track) { <TrackLabel index={index} track={track}/> }
    }
  </tabs.Tabs>
  <tabs.Panel id="trails" class="answer" style.--trail={trail_colors[game.chosen]}>
    <Slots/>
    <Reply/>
    <Keypad/>
    <div class="actions">
      <button class="primary" disabled={game.draft.is_empty()} on.click={check_word()}>
        "Check"
      </button>
    </div>
  </tabs.Panel>
}

fn shown(letter: Letter?) -> Text {
  if letter is some(known) { "{Char(known)}".upper_ascii() } else { "" }
}

view TrackLabel(index: Int, track: Track) {
  is_solved = track.answer is not none
  known = game.field.known_letters(track)
  printed = if is_solved { known[..] } else { known[..track.trail.landed] }

  <span class="sr-only">{notices.describe_track(index, track)}</span>
  <span class="track" aria-hidden="true" style.--trail={trail_colors[index]}>
    <Icon name={if is_solved { icons.check } else { icons.bird }}/>
    <span class="pattern">
      {printed.map(letter => if letter is none { "•" } else { shown(letter) }).join("")}
      if printed.size < known.size { <small>"+{track.trail.missing()}"</small> }
    </span>
  </span>
}

// A box for each letter. One that hasn't been typed shows its letter faintly, if that's known.
view Slots() {
  trail = game.track.trail
  deep = trail.prints().filter(print => print.is_deep())

  <ol
    id="word"
    class="slots"
    class.solved={game.track.answer is not none}
    tabindex="-1"
    aria-label="Your word"
    on.keydown.enter={game.submit()}
  >
    for at, known in game.field.known_letters(game.track) key at {
      <li
        class.typed={at < game.draft.size}
        class.next={at == game.draft.size}
        class.deep={deep.any(print => print.from <= at < print.to)}
        class.flown={at >= trail.landed}
      >
        if at < game.draft.size { {shown(Letter(game.draft[at]))} } else { {shown(known)} }
      </li>
    }
  </ol>
}

view Reply() {
  notice = game.reply else notices.advice(game.track)

  <p class="reply {notice.tone.name}" role="status">{notice.text}</p>
}
