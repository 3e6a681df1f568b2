// A word game in which the player reads a robin's tracks across a snow-covered keyboard.
import ./snowfield { Snowfield }

view Page() {
  <main class="dark game">
    <div class="field"><Snowfield/></div>
  </main>
}
