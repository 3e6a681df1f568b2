// The tags that say how many letters the interrupted trails lack, and where on the canvas they go.
import ./camera { Camera }
import ./field { Field, Track }
import ./notices { missing_count }
import ./vector { Vector }

// The tag for the track at this index, with its middle at `place`.
pub data Count { index: Int, text: Text, place: Vector }

// A plus and a digit make a tag that's less than this many times as wide as it's high.
const widest = 1.9

fn overlap(a: Vector, b: Vector, height: F64) -> Bool {
  (a.x - b.x).abs() < widest * height and (a.y - b.y).abs() < height
}

spec fn needs_a_count(track: Track) -> Bool {
  track.answer is none and track.trail.landed < track.trail.word.size
}

spec fn is_true_of(count: Count, field: Field) -> Bool {
  track = field.tracks.get(count.index) else return false
  needs_a_count(track) and count.text == "+{track.trail.word.size - track.trail.landed}"
}

spec fn hides(top: Count, bottom: Count, height: F64) -> Bool {
  (bottom.place.y - top.place.y).abs() < height
    and (bottom.place.x - top.place.x).abs() < widest * height
}

pub fn counts_on(field: Field, camera: Camera, height: F64) -> List<Count> {
  // Every interrupted trail has a tag until it's solved.
  claim every index, track in field.tracks {
    if needs_a_count(track) {
      any count in result { count.index == index }
    }
  }

  // No other trail has one, and each has its own trail's count.
  claim every count in result { is_true_of(count, field) }

  // No tag hides another.
  claim every later in 0..result.size {
    every earlier in 0..later { not hides(result[later], result[earlier], height) }
  }

  var counts = List<Count>()
  for index, track in field.tracks {
    spot = track.open_end() else continue
    corner = Vector { x: 0.3, y: -0.3 } * camera.key_size + Vector { x: 8.0 }
    size = Vector { x: widest * height, y: height }
    var place = camera.keep_in_view(camera.to_screen(Vector.at(spot)) + corner, size)

    // A tag makes way toward the middle of the canvas, so that it's never pushed off the edge.
    drop = height * if place.y < camera.size.y / 2.0 { 1.1 } else { -1.1 }
    while counts.any(count => overlap(count.place, place, height)) { place.y += drop }
    counts.push(Count { index, text: missing_count(track.trail), place })
  }

  counts
}
