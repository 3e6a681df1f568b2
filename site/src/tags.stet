// The tags that number the bold trail's prints and count the interrupted trails' missing letters,
// and where on the canvas they go.
import ./camera { Camera, caption_height }
import ./field { Field, Track }
import ./keyboard { Spot }
import ./marks { crest_between, letter_corner }
import ./notices { missing_count }
import ./trail { Print }
import ./vector { Vector }

// A part of the canvas that's a disc, or a pill if its middle is stretched to either side.
pub data Patch { middle: Vector, radius: F64, stretch: F64 = 0.0 }

// In keys. This takes in the dark middle of a deep print.
const print_radius = 0.3

pub type Kind = number | count

// A tag for the track at this index, about its print on this spot.
pub data Tag { kind: Kind, index: Int, spot: Spot, text: Text, patch: Patch }

// A tag that found no room beside its print is tied by a line to this place on the print's edge.
pub fn Tag.tie(self, camera: Camera) -> Vector? {
  print = disc_at(Vector.at(@spot), print_radius, camera)
  if overlap(print, Patch { ..@patch, radius: @patch.radius + 3.0 }) { return none }
  print.middle + Vector.toward((@patch.middle - print.middle).angle()) * print.radius
}

pub fn tag_height(camera: Camera) -> F64 { (camera.key_size * 0.26).clamp(15.0, 22.0) }

spec fn needs_a_count(track: Track) -> Bool {
  track.answer is none and track.trail.landed < track.trail.word.size
}

spec fn is_true_of(count: Tag, field: Field) -> Bool {
  track = field.tracks.get(count.index) else return false
  needs_a_count(track) and count.text == "+{track.trail.word.size - track.trail.landed}"
}

spec fn hides(top: Patch, bottom: Patch) -> Bool {
  across = max((top.middle.x - bottom.middle.x).abs() - top.stretch - bottom.stretch, 0.0)
  across.hypot(top.middle.y - bottom.middle.y) < top.radius + bottom.radius
}

pub fn tags_on(field: Field, bold: Int, camera: Camera) -> List<Tag> {
  require 0 <= bold < field.tracks.size

  // Every interrupted trail has a count until it's solved.
  claim every index, track in field.tracks {
    if needs_a_count(track) {
      any tag in result { tag.kind == :count and tag.index == index }
    }
  }

  // No other trail has one, and each has its own trail's count.
  claim every tag in result { tag.kind != :count or is_true_of(tag, field) }

  // A print of the bold trail is numbered just while it's in view.
  claim every print in field.tracks[bold].shown().prints() {
    camera.shows(Vector.at(print.spot))
      == any tag in result { tag.kind == :number and tag.spot == print.spot }
  }

  // A plus sign only ever means missing letters.
  claim every tag in result { tag.kind == :count or not tag.text.has('+') }

  // No tag hides another, or anything that the bold trail is read by.
  claim every later in 0..result.size {
    every earlier in 0..later { not hides(result[later].patch, result[earlier].patch) }
  }

  claim every tag in result {
    every clue in clues_to(field.tracks[bold], field, camera) { not hides(tag.patch, clue) }
  }

  clues = clues_to(field.tracks[bold], field, camera)
  prints = field.tracks[bold].shown().prints()
  var tags = List<Tag>()
  for at, print in prints {
    if prints[..at].any(earlier => earlier.spot == print.spot) { continue }
    if not camera.shows(Vector.at(print.spot)) { continue }
    text = numbers_at(prints, print.spot)
    patch = room_for(text, print.spot, :number, camera, clues, tags)
    tags.push(Tag { kind: :number, index: bold, spot: print.spot, text, patch })
  }

  for index, track in field.tracks {
    spot = track.open_end() else continue
    text = missing_count(track.trail)
    patch = room_for(text, spot, :count, camera, clues, tags)
    tags.push(Tag { kind: :count, index, spot, text, patch })
  }

  tags
}

// Which of the word's letters landed on a spot, as in "2, 3, 6".
fn numbers_at(prints: [Print], spot: Spot) -> Text {
  claim not result.has('+')

  var text = ""
  for print in prints {
    if print.spot != spot { continue }
    for at in print.from..print.to {
      if not text.is_empty() { text.add(", ") }
      text.add("{at + 1}")
    }
  }

  text
}

// Where a trail's prints and arrowheads are, and the letters beside those prints on swept keys.
fn clues_to(track: Track, field: Field, camera: Camera) -> List<Patch> {
  claim every print in track.shown().prints() {
    any clue in result {
      identical(clue, disc_at(Vector.at(print.spot), print_radius, camera))
    }
  }

  prints = track.shown().prints()
  swept = field.swept_spots()
  lettered = prints.filter(print => track.answer is none and swept.has(print.spot))
  prints.map(print => disc_at(Vector.at(print.spot), print_radius, camera))
    + lettered.map(print => disc_at(Vector.at(print.spot) + letter_corner, 0.15, camera))
    + List.filled_by(prints.size - 1, at => {
      disc_at(crest_between(prints[at].spot, prints[at + 1].spot), 0.12, camera)
    })
}

fn disc_at(point: Vector, keys: F64, camera: Camera) -> Patch {
  Patch { middle: camera.to_screen(point), radius: keys * camera.key_size }
}

// The sides of a print that a tag may go on, best first, in degrees clockwise from the right.
table sides_for(kind: Kind) -> [F64; 12] {
  :number => [90.0, 0.0, 180.0, 60.0, 120.0, 30.0, 150.0, -30.0, -150.0, -60.0, -120.0, -90.0]
  :count  => [-45.0, -15.0, 15.0, 45.0, -135.0, -165.0, 165.0, 135.0, -75.0, -105.0, 75.0, 105.0]
}

// Goes round a print in widening circles, until it finds a place that hides nothing. Once that's
// far from the print, or if the print is out of view, a place that can't be seen is brought to the
// nearest that can.
fn room_for(
  text: Str,
  spot: Spot,
  kind: Kind,
  camera: Camera,
  clues: [Patch],
  tags: [Tag],
) -> Patch {
  claim every clue in clues { not hides(result, clue) }
  claim every tag in tags { not hides(result, tag.patch) }

  radius = tag_height(camera) / 2.0
  stretch = radius * 0.55 * F64(text.bytes.count(byte => byte != ' ') - 1)
  print = camera.to_screen(Vector.at(spot))
  is_shown = camera.shows(Vector.at(spot))
  center = if is_shown {
    print
  } else {
    behind_the_edge(Patch { middle: print, radius, stretch }, camera)
  }

  var distance = if is_shown { print_radius * camera.key_size + 1.1 * radius } else { 0.0 }
  loop {
    // Only a canvas that's hardly bigger than the tags has no room for them.
    may_leave = distance > camera.size.length()
    is_near = is_shown and distance < 2.0 * camera.key_size
    for degrees in sides_for(kind) {
      way = Vector.toward(degrees.to_radians())

      // A pill that's to one side has its end toward the print.
      aside = Vector { x: if is_shown { (2.0 * way.x).clamp(-1.0, 1.0) * stretch } else { 0.0 } }
      beside = Patch { middle: center + way * distance + aside, radius, stretch }
      patch = if is_near or may_leave { beside } else { brought_into_view(beside, camera) }
      is_taken =
        clues.any(clue => overlap(patch, clue)) or tags.any(tag => overlap(patch, tag.patch))
      if not is_taken and (may_leave or patch == brought_into_view(patch, camera)) { return patch }
    }

    distance += radius / 2.0
  }
}

fn overlap(a: Patch, b: Patch) -> Bool {
  gap = a.middle - b.middle
  Vector { x: max(gap.x.abs() - a.stretch - b.stretch, 0.0), y: gap.y }.length()
    < a.radius + b.radius
}

// The place that circles go round for a tag that's out of view. It's a little way outside where the
// tag would come into view, so that it tries along the edge before it leaves it.
fn behind_the_edge(patch: Patch, camera: Camera) -> Vector {
  edge = brought_into_view(patch, camera).middle
  edge + Vector.toward((patch.middle - edge).angle()) * (2.0 * patch.radius)
}

// The nearest patch that's wholly on the canvas, and clear of the caption and the buttons.
fn brought_into_view(patch: Patch, camera: Camera) -> Patch {
  size = Vector { x: patch.radius + patch.stretch, y: patch.radius } * 2.0
  lowest = camera.size.y - caption_height - patch.radius
  Patch {
    ..patch,
    middle: camera.keep_in_view(Vector { x: patch.middle.x, y: min(patch.middle.y, lowest) }, size),
  }
}
