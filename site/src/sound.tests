import test_tabs
import ./helpers/page { open_game }

test "the top row climbs from middle C to the A two octaves up" {
  pitches = "qwertyuiop".bytes.map(letter => pitch_of(Letter(letter)).round())
  expect pitches == [262.0, 294.0, 330.0, 392.0, 440.0, 523.0, 587.0, 659.0, 784.0, 880.0]
}

test "the sound stays off after a reload" with test_tabs {
  tab = open_game()
  tab.click("Turn sound off")
  tab.reload()
  tab.click("Turn sound on")
  expect tab.is_visible("Turn sound off")
}
