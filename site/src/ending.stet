// What takes the keypad's place once every trail is read.
import icons { Icon }
import ./enter
import ./game
import ./notices
import ./mornings { Morning }
import ./progress { most_stars }

pub view Ending() {
  misses = game.field.misses.size
  hints = game.field.hints

  <div class="ending">
    <ul class="awards" aria-label="Stars">
      <Award is_won={true} text="All read"/>
      <Award
        is_won={misses == 0}
        text={if misses == 0 { "No misses" } else { misses.with_noun("miss", "misses") }}
      />
      <Award
        is_won={hints == 0}
        text={if hints == 0 { "No hints" } else { hints.with_noun("hint", "hints") }}
      />
    </ul>
    if game.puzzle.is_turned() { <p>{notices.describe_turn(game.puzzle.degrees)}</p> }
    if game.morning.next() is none {
      <p>
        "That was the last morning. You have {game.so_far.total_stars()} of {most_stars * Morning.all.size} stars."
      </p>
    }
  </div>
  <div class="actions">
    <button
      on.click={
        game.let_it_snow()
        enter.focus_word()
      }
    >
      <Icon name={icons.cloud_snow}/>"Fresh snow"
    </button>
    if game.morning.next() is some(next) {
      <button
        class="primary"
        on.click={
          game.open(next)
          enter.focus_word()
        }
      >
        "Next morning"<Icon name={icons.sunrise}/>
      </button>
    }
  </div>
}

view Award(is_won: Bool, text: Str) {
  <li class.won={is_won}><Icon name={icons.star}/>{text}</li>
}
