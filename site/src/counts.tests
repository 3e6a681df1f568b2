import ./mornings { Morning, Puzzle }
import ./trail { Trail }

const small_phone = Vector { x: 360.0, y: 240.0 }

// On a phone, a tag is 15 pixels high and 27 wide.
fn expect_legible(puzzle: Puzzle) {
  camera = Camera.on_field(puzzle.field, F64(puzzle.degrees).to_radians(), small_phone)
  counts = counts_on(puzzle.field, camera, 15.0)
  for at, count in counts {
    place = count.place
    expect 13.5 <= place.x <= small_phone.x - 13.5 and 7.5 <= place.y <= small_phone.y - 7.5
    for other in counts[..at] {
      expect (other.place.x - place.x).abs() >= 27.0 or (other.place.y - place.y).abs() >= 15.0
    }

    // It's level with its trail's last print, or has made way for the others by a few rows.
    trail = puzzle.field.tracks[count.index].trail
    gap = place - camera.to_screen(Vector.at(trail.prints()[trail.prints().size - 1].spot))
    expect 0.0 < gap.x < camera.key_size and gap.y.abs() < camera.key_size / 2.0 + 33.0 * F64(at)
  }
}

test "a count that makes way for one on its key doesn't cover one on the next key" {
  (morning, snowfall) = each((Morning.eleventh, 28), (Morning.twelfth, 172))
  expect_legible(morning.puzzle(snowfall))
}

test "three counts on one key stay apart and in view, at whichever edge that key is" {
  trails = ["qmpxx", "zmpxx", "aqpxx"].map(word => Trail { word, landed: 3 })
  field = Field.of(trails, trails.map(trail => trail.word)) else panic("unfair")
  for degrees in 0..360 { expect_legible(Puzzle { field, degrees }) }
}

test "the counts can be read on a small phone, after any snowfall" (snowfall: u32) {
  for morning in Morning.all[8..] { expect_legible(morning.puzzle(snowfall)) }
}
