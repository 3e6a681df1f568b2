// A keyboard to type on, which is also the player's map of the buried one.
import icons { Icon }
import ./enter
import ./game
import ./keyboard { Letter, capital, key_of, quarters_per_key, rows }
import ./trail { prints_of }
import ./vector { Vector }

// The keys are left out of the tab order, since whoever has a Tab key can type the letters.
pub view Keypad() {
  <div class="keypad" role="group" aria-label="Keyboard">
    for letter in rows.join("").bytes { <Key letter={Letter(letter)}/> }
    <button
      class="plain erase"
      tabindex="-1"
      aria-label="Erase"
      on.mousedown.prevent={}
      on.click={game.erase_letter()}
    >
      <Icon name={icons.delete}/>
    </button>
    <TypedHops/>
  </div>
}

// Shows the shape that the typed letters make on an upright keyboard.
view TypedHops() {
  prints = prints_of(game.draft)

  <svg class="typed-hops" viewBox="-2 -2 40 12" aria-hidden="true">
    for at in 1..prints.size {
      from = Vector.at(prints[at - 1].spot) * F64(quarters_per_key)
      to = Vector.at(prints[at].spot) * F64(quarters_per_key)
      gap = Vector.toward((to - from).angle()) * 1.2
      <line x1={from.x + gap.x} y1={from.y + gap.y} x2={to.x - gap.x} y2={to.y - gap.y}/>
    }
  </svg>
}

view Key(letter: Letter) {
  spot = key_of(letter)

  <button
    class="plain"
    class.swept={game.field.swept.has(letter)}
    class.typed={game.draft.has(letter)}
    style.--x={spot.x}
    style.--y={spot.y}
    tabindex="-1"
    on.mousedown.prevent={}
    on.click={
      game.add_letter(letter)
      enter.focus_word()
    }
  >
    {capital(letter)}
  </button>
}
