import ./mornings { Morning }
import ./keyboard { key_of }
import ./words { built_in }

fn places(rings: [Ring]) -> List<(F64, F64)> {
  rings.map(ring => (ring.point.x.round_to(3), ring.point.y.round_to(3)))
}

test "the right word's rings lie on the prints" {
  expect places(rings_for("snow", Trail.whole("snow"), each(true, false)))
    == [(1.25, 1.0), (5.75, 2.0), (8.0, 0.0), (1.0, 0.0)]
}

test "any other word starts on the first print, and goes its own way" {
  expect places(rings_for("col", Trail.whole("snow"), true))
    == [(1.25, 1.0), (6.5, -1.0), (6.75, 0.0)]
}

test "while the angle is a secret, the first hop goes the trail's way at its own length" {
  expect places(rings_for("rq", Trail.whole("weed"), false)) == [(1.0, 0.0), (4.0, 0.0)]
  expect places(rings_for("rq", Trail.whole("weed"), true)) == [(1.0, 0.0), (-2.0, 0.0)]
}

test "there are no rings for no letters, or for those that the robin didn't land on" {
  trail = Trail { word: "cookie", landed: 4 }
  expect rings_for("", trail, false) == []
  expect rings_for("cookie", trail, true).map(ring => ring.is_deep) == [false, true, false]
}

fn broken_letters(typed: Letters, trail: Trail, is_angle_known: Bool) -> Text {
  rings = rings_for(typed, trail, is_angle_known)
  rings.filter(ring => ring.is_broken).map(ring => ring.letter).utf8_lossy()
}

test broken_letters {
  "angel", Trail { word: "couch", landed: 3 }, false => "ng"
  "cold", Trail.whole("snow"), true                  => "old"
  "dmpe", Trail.whole("snow"), true                  => ""
  "sns", Trail.whole("snow"), true                   => "s"
  "weee", Trail.whole("weed"), true                  => "e"
  "ew", Trail.whole("weed"), true                    => "w"
  "ew", Trail.whole("weed"), false                   => ""
  "spaaa", Trail { word: "spade", landed: 3 }, true  => ""
  // The first hop is too long, but R still comes down on the third print.
  "qer", Trail.whole("qwr"), false                   => "e"
}

// Goes by where the rings are drawn, which the code doesn't.
fn expect_broken_just_when_off(typed: Letters, trail: Trail, is_angle_known: Bool) {
  rings = rings_for(typed, trail, is_angle_known)
  var index = -1, is_off = List.filled(rings.size, false)
  for at in 0..min(typed.size, trail.landed) {
    if at == 0 or typed[at] != typed[at - 1] { index += 1 }
    distance = (rings[index].point - Vector.at(key_of(trail.word[at]))).length()
    if distance > 1e-9 { is_off[index] = true }
  }

  expect (typed, trail, rings.map(ring => ring.is_broken)) == (typed, trail, is_off)
}

test "any built-in word's rings are broken just where they're off their prints, on every morning" {
  set_time_limit(120s)
  for track in each(Morning.all).puzzle(0).field.tracks {
    for word in built_in {
      if word.size > track.trail.word.size { continue }
      for is_angle_known in [false, true] {
        expect_broken_just_when_off(word, track.trail, is_angle_known)
      }
    }
  }
}

// With so few keys, letters are often doubled or come back, and hops often have the same length.
type NearbyKey = q | w | e | a | s | z

fn spelled(keys: [NearbyKey]) -> Letters { Letters(keys.map(key => key.name).join("")) }

test "so are those of any letters, on any trail" (
  typed: List<NearbyKey>,
  printed: List<NearbyKey>,
  missing: List<NearbyKey>,
  is_angle_known: Bool,
) {
  trail = Trail { word: "w" + spelled(printed) + spelled(missing), landed: 1 + printed.size }
  expect_broken_just_when_off(spelled(typed), trail, is_angle_known)
}
