// A keyboard to type on, which is also the player's map of the buried one.
import icons { Icon }
import ./game
import ./keyboard { Letter, key_of, rows }

// The keys are left out of the tab order, since whoever has a Tab key can type the letters.
pub view Keypad() {
  <div class="keypad" role="group" aria-label="Keyboard">
    for letter in rows.join("").bytes { <Key letter={Letter(letter)}/> }
    <button
      class="plain erase"
      tabindex="-1"
      aria-label="Erase"
      on.mousedown.prevent={}
      on.click={game.erase_letter()}
    >
      <Icon name={icons.delete}/>
    </button>
  </div>
}

view Key(letter: Letter) {
  spot = key_of(letter)

  <button
    class="plain"
    class.swept={game.field.swept.has(letter)}
    class.typed={game.draft.has(letter)}
    style.--x={spot.x}
    style.--y={spot.y}
    tabindex="-1"
    on.mousedown.prevent={}
    on.click={
      game.add_letter(letter)
      Window.focus("word")
    }
  >
    {"{Char(letter)}".upper_ascii()}
  </button>
}
