// A dialog in which to choose a morning. Any of them can be played at any time.
import icons { Icon }
import widgets/dialog
import ./game
import ./mornings { Morning }
import ./progress { most_stars }

pub view Calendar(on.close) {
  <dialog.Dialog class="dark calendar" aria-label="Mornings" on.close={on.close()}>
    <header>
      <hgroup>
        <h2>"Twelve mornings"</h2>
        <p>"{game.so_far.total_stars()} of {most_stars * Morning.all.size} stars"</p>
      </hgroup>
      <button class="ghost icon" aria-label="Close" on.click={on.close()}>
        <Icon name={icons.x}/>
      </button>
    </header>
    <ol>
      for morning in Morning.all {
        <li>
          <Day
            morning={morning}
            on.open={
              game.open(morning)
              on.close()
            }
          />
        </li>
      }
    </ol>
  </dialog.Dialog>
}

view Day(morning: Morning, on.open) {
  best = game.so_far.diary(morning).best
  is_today = morning == game.morning

  <button
    class="plain"
    aria-label="Morning {morning.number()}, {morning.theme.clue}, {Int(best).with_noun("star", "stars")}"
    aria-current={if is_today { "true" } else { "false" }}
    autofocus={is_today}
    on.click={on.open()}
  >
    <span class="date">{morning.number()}</span>
    <span class="stars">
      for star in 0..most_stars {
        <span class.won={star < best}><Icon name={icons.star}/></span>
      }
    </span>
    <strong>{morning.theme.clue}</strong>
    <small>{summary(morning)}</small>
  </button>
}

// A morning's fields are all turned or all straight, as `Morning.puzzle` claims, so the first of
// each is asked as the site is built.
const turned_mornings = Morning.all.filter(morning => morning.puzzle(0).is_turned())

fn summary(morning: Morning) -> Text {
  flights = if morning.flights > 0 { ", {morning.flights} cut short" } else { "" }
  "{morning.trails} trails{flights}{if turned_mornings.has(morning) { ", turned" } else { "" }}"
}
