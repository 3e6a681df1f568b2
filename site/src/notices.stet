// What the page says to the player.
import ./field { Field, Hint, Track, Verdict }
import ./keyboard { Letters, capital }
import ./trail { Trail }
import ./vector { Vector }

pub type Tone = plain | good | bad
pub data Notice { text: Text, tone: Tone = :plain }

pub fn of_verdict(verdict: Verdict, word: Letters, trail: Trail) -> Notice {
  shown = word.upper_ascii()
  text = match verdict {
    :accepted if word == trail.word => "{shown} fits, and its keys are swept clear."
    :accepted => "{shown} fits too! The robin was writing {trail.word.upper_ascii()}."
    :already_solved => "You've read this trail already."
    :wrong_length => "This trail needs {trail.word.size} letters."
    :unknown_word => "{shown} isn't in the word list. That doesn't count as a miss."
    :off_the_swept_keys(position) =>
      "Letter {position + 1} of {shown} disagrees with the swept keys."
    :wrong_shape => "{shown} would leave a different trail."
  }

  Notice { text, tone: if verdict == :accepted { :good } else { :bad } }
}

pub fn of_hint(hint: Hint) -> Notice {
  text = match hint {
    :brush(letter) => "You brush the snow from under a print, and find {capital(letter)}."
    :tell(letter) => "The robin's next letter would have been {capital(letter)}."
  }

  Notice { text }
}

// What to say about a track when there's no move to answer.
pub fn advice(field: Field, track: Track, is_angle_known: Bool) -> Notice {
  trail = track.trail
  text = if field.is_solved() {
    "You've read every trail in this field."
  } else if track.answer is not none {
    "You've read this trail. Choose another."
  } else if not is_angle_known {
    "The keyboard has turned under the snow. Go by the hops' lengths, and the bends between them."
  } else if trail.missing() > 0 {
    "The robin flew off with {trail.missing().with_noun("letter", "letters")} to go. Any word that fits will do."
  } else if trail.prints().any(print => print.is_deep()) {
    "A deep print is a doubled letter."
  } else {
    "Each print is on a key. Type the word that hops the same way."
  }

  Notice { text }
}

// This is on the trail's tab, and beside its last print.
pub fn missing_count(trail: Trail) -> Text { "+{trail.missing()}" }

pub fn describe_turn(degrees: Int) -> Text {
  "The keyboard was turned {degrees.abs()}° {if degrees > 0 { "clockwise" } else { "counterclockwise" }}."
}

// A track's name for a screen reader.
pub fn describe_track(index: Int, track: Track) -> Text {
  if track.answer is some(word) { return "Trail {index + 1}: {word}" }
  missing = if track.trail.missing() > 0 { ", {track.trail.missing()} missing" } else { "" }
  "Trail {index + 1}: {track.trail.word.size} letters{missing}"
}

// The picture of a trail in words, with directions as they are on the screen.
pub fn describe_trail(trail: Trail, degrees: Int) -> Text {
  var text = "Tracks in the snow."
  prints = trail.prints()
  for at, print in prints {
    if at > 0 {
      hop = (Vector.at(print.spot) - Vector.at(prints[at - 1].spot)).turned(
        F64(degrees).to_radians()
      )

      // The sign of a rounding error, as in "0 up", would tell which way up the keyboard is.
      (x, y) = (hop.x.round_to(2), hop.y.round_to(2))
      across = "{x.abs()} {if x < 0.0 { "left" } else { "right" }}"
      down = "{y.abs()} {if y < 0.0 { "up" } else { "down" }}"
      text.add(" Hop {across}, {down}.")
    }

    if print.is_deep() { text.add(" A deep print.") }
  }

  if trail.missing() > 0 {
    text.add(" Then {trail.missing().with_noun("letter is", "letters are")} missing.")
  }

  text
}
