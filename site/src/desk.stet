// The controls beside the field: the trails to choose from, and the word being typed.
import icons { Icon }
import widgets/tabs
import ./ending { Ending }
import ./enter
import ./field { Track }
import ./game
import ./grid_button { GridButton }
import ./keyboard { capital }
import ./keypad { Keypad }
import ./notices
import ./paint/trails { trail_colors }

fn take_hint() {
  game.take_hint()
  enter.focus_word()
}

pub view Desk() {
  <tabs.Tabs
    id="trails"
    aria-label="Trails"
    items={List.filled_by(game.field.tracks.size, index => index)}
    selected={game.chosen}
    on.select={game.choose(value)}
    // The tabs don't report a press on the one that's already chosen.
    on.pointerdown={game.end_pause()}
    on.keydown={enter.check_on_enter(event)}
  >
    view label(index) {
      if game.field.tracks.get(index) is some(track) { <TrackLabel index={index} track={track}/> }
    }
  </tabs.Tabs>
  <tabs.Panel
    id="trails"
    class="answer"
    style.--trail={trail_colors[game.chosen]}
    on.keydown={if event.target_is_self { enter.check_on_enter(event) }}
  >
    <Slots/>
    <Reply/>
    if game.field.is_solved() { <Ending/> } else { <Controls/> }
  </tabs.Panel>
}

view Controls() {
  <Keypad/>
  <div class="actions">
    <GridButton/>
    <button disabled={game.next_hint is none} on.click={take_hint()}>
      <Icon name={icons.brush}/>"Hint"
    </button>
    <button class="primary" disabled={game.draft.is_empty()} on.click={enter.check_word()}>
      "Check"
    </button>
  </div>
}

view TrackLabel(index: Int, track: Track) {
  is_solved = track.answer is not none
  known = game.field.known_letters(track)
  printed = if is_solved { known[..] } else { known[..track.trail.landed] }

  <span class="sr-only">{notices.describe_track(index, track)}</span>
  <span class="track" aria-hidden="true" style.--trail={trail_colors[index]}>
    <Icon name={if is_solved { icons.check } else { icons.bird }}/>
    <span class="pattern">
      {printed.map(letter => letter.map(it => capital(it)) else "•").join("")}
      if printed.size < known.size { <small>{notices.missing_count(track.trail)}</small> }
    </span>
  </span>
}

// A box for each letter. One that hasn't been typed shows its letter faintly, if that's known.
view Slots() {
  trail = game.track.trail
  deep = trail.prints().filter(print => print.is_deep())

  <ol
    id={enter.word_id}
    class="slots"
    class.solved={game.track.answer is not none}
    tabindex="-1"
    aria-label="Your word"
    on.keydown={enter.check_on_enter(event)}
  >
    for at, known in game.field.known_letters(game.track) key at {
      <li
        class.typed={at < game.draft.size}
        class.next={at == game.draft.size}
        class.deep={deep.any(print => print.from <= at < print.to)}
        class.flown={at >= trail.landed}
      >
        if at < game.draft.size {
          {capital(game.draft[at])}
        } else if known is some(letter) {
          {capital(letter)}
        }
      </li>
    }
  </ol>
}

view Reply() {
  notice = game.reply else notices.advice(game.field, game.track, game.is_angle_known)

  <p class="reply {notice.tone.name}" role="status">{notice.text}</p>
}
