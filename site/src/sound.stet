// Each key has a note, which rises from left to right, so a word's trail is also a tune.
import browser
import storage
import ./keyboard { Letter, Letters, key_of, quarters_per_key }
import ./robin { landing_time }

live saved_choice = storage.slot("is_muted", false)
pub live is_muted = @saved_choice.value

pub fn toggle() { @saved_choice.set(not @is_muted) }

// A browser allows sound only after a click or a key press, so this is made for the first note.
var audio: AudioContext? = none

// Two octaves of a pentatonic scale, in semitones above middle C, in which no word sounds sour.
const scale = [0, 2, 4, 7, 9, 12, 14, 16, 19, 21]

fn pitch_of(letter: Letter) -> F64 {
  261.63 * (F64(scale[key_of(letter).x / quarters_per_key]) / 12.0).exp2()
}

pub fn tap(letter: Letter) { play(pitch_of(letter), delay: 0.0, slide: 1.0, volume: 0.05) }

pub fn refuse() { play(196.0, delay: 0.0, slide: 0.75, volume: 0.08) }

// The robin chirps as it lands on each letter.
pub fn sing(word: Letters) {
  for position, letter in word.bytes {
    play(3.0 * pitch_of(Letter(letter)), delay: landing_time(position), slide: 1.33, volume: 0.06)
  }
}

fn play(pitch: F64, delay: F64, slide: F64, volume: F64) {
  if @is_muted { return }
  if @audio is none and window.supports("AudioContext") { @audio = AudioContext() }
  context = @audio else return
  start = context.current_time + delay
  tone = OscillatorNode(context, type: :sine)
  tone.frequency.set_value_at_time(pitch, start)
  tone.frequency.exponential_ramp_to_value_at_time(pitch * slide, start + 0.07)
  loudness = GainNode(context, gain: 0.0)
  loudness.gain.set_value_at_time(0.0, start)
  loudness.gain.linear_ramp_to_value_at_time(volume, start + 0.01)
  loudness.gain.exponential_ramp_to_value_at_time(0.0005, start + 0.25)
  tone.connect(loudness)
  loudness.connect(context.destination)
  tone.start(start)
  tone.stop(start + 0.25)
}
