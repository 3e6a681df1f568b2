import ./keyboard { key_of }
import ./marks { crest_between }
import ./mornings { Morning, Puzzle }
import ./trail { Trail, prints_of }
import ./viewpoint { Change, Turn, Viewpoint }

// The canvas at its lowest, on a small phone, at its narrowest, on a phone's side and on a laptop.
const canvases: List<Vector> = [
  Vector { x: 320.0, y: 180.0 },
  Vector { x: 360.0, y: 240.0 },
  Vector { x: 240.0, y: 240.0 },
  Vector { x: 240.0, y: 320.0 },
  Vector { x: 857.0, y: 800.0 },
]

// How many pixels a place is outside a tag.
fn gap(tag: Tag, place: Vector) -> F64 {
  Patch { middle, radius, stretch } = tag.patch
  nearest = Vector { x: place.x.clamp(middle.x - stretch, middle.x + stretch), y: middle.y }
  (place - nearest).length() - radius
}

// The tag all but touches the print on this spot, or is near it and tied to it.
fn belongs_to(tag: Tag, spot: Spot, camera: Camera) -> Bool {
  (print, radius) = (camera.to_screen(Vector.at(spot)), 0.3 * camera.key_size)
  end = tag.tie(camera) else return gap(tag, print) < radius + 3.01
  (end - print).length().is_near(radius, 0.01) and gap(tag, print) < 2.5 * camera.key_size
}

// Each point of the keyboard that the trail is read by, with the room that it needs, in keys.
fn things_to_see(trail: Trail, field: Field) -> List<(Vector, F64)> {
  var things = List<(Vector, F64)>()
  for at, letter in trail.visible().bytes {
    point = Vector.at(key_of(letter))
    things.push((point, 0.29))
    if field.swept.has(letter) { things.push((point - Vector { x: 0.22, y: 0.22 }, 0.14)) }
    if at > 0 and trail.word[at - 1] != letter {
      things.push((crest_between(key_of(trail.word[at - 1]), key_of(letter)), 0.11))
    }
  }

  things
}

// view_buttons.tests holds that the page's buttons are in this corner.
fn top_left_of_buttons(puzzle: Puzzle, size: Vector) -> Vector {
  size - Vector { x: 37.0, y: if puzzle.degrees == 0 { 82.0 } else { 178.0 } }
}

fn expect_legible(puzzle: Puzzle, bold: Int, size: Vector, turn: Turn = 0) {
  camera = Viewpoint { turn }.camera(puzzle, size)
  tags = tags_on(puzzle.field, bold, camera)
  trail = puzzle.field.tracks[bold].trail

  // The ruler and "Angle unknown" are written below this.
  strip = size.y - 15.0
  buttons = top_left_of_buttons(puzzle, size)
  for print in puzzle.field.tracks.flat_map(track => track.trail.prints()) {
    (place, radius) = (camera.to_screen(Vector.at(print.spot)), 0.33 * camera.key_size)
    expect radius <= place.x <= size.x - radius and radius <= place.y <= strip - radius
    expect place.x + radius <= buttons.x or place.y + radius <= buttons.y
  }

  for at, tag in tags {
    Patch { middle, radius, stretch } = tag.patch
    expect radius >= 7.5
    expect radius + stretch <= middle.x <= size.x - radius - stretch
    expect radius <= middle.y <= strip - radius
    expect middle.x + stretch + radius <= buttons.x or middle.y + radius <= buttons.y
    for (point, room) in things_to_see(trail, puzzle.field) {
      expect gap(tag, camera.to_screen(point)) > room * camera.key_size
    }

    for other in tags[..at] {
      for end in [-stretch, 0.0, stretch] {
        expect gap(other, middle + Vector { x: end }) > radius - 0.01
      }
    }

    if tag.kind == :count {
      last = puzzle.field.tracks[tag.index].open_end() else panic("it has no count")
      expect belongs_to(tag, last, camera)
    }
  }

  // Each letter's number is on one tag, which is beside its print.
  for at, letter in trail.visible().bytes {
    own = tags.filter(tag => tag.kind == :number and tag.text.contains("{at + 1}"))
    expect own.size == 1 and belongs_to(own[0], key_of(letter), camera)
  }
}

// Each trail is looked at before and after hints sweep its keys.
fn expect_all_legible(puzzle: Puzzle, turn: Turn = 0) {
  for bold in 0..puzzle.field.tracks.size {
    var hinted = copy puzzle
    for _ in 0..8 { hinted.field.take_hint(bold) }
    for size in canvases {
      expect_legible(puzzle, bold, size, turn: turn)
      expect_legible(hinted, bold, size, turn: turn)
    }
  }
}

test "a print is numbered by its letters, however often the trail comes back to it" {
  prints = prints_of("needle")
  expect prints.map(print => numbers_at(prints, print.spot))
    == ["1", "2, 3, 6", "4", "5", "2, 3, 6"]
}

test "MIRROR's prints are tagged with commas, and its count with a plus sign" {
  field = Morning.seventh.puzzle(0).field
  expect tags_on(field, 2, Camera.on_field(field, 0.0, canvases[0])).map(tag => tag.text)
    == ["1", "2", "3, 4", "+2"]
}

test "a count that makes way for one on its key doesn't cover one on the next key" {
  (morning, snowfall) = each((Morning.eleventh, 28), (Morning.twelfth, 172))
  expect_all_legible(morning.puzzle(snowfall))
}

test "a number that's crowded away from its print is still seen to belong to it" {
  expect_all_legible(Morning.eleventh.puzzle(11_176))
  for morning in Morning.all { expect_all_legible(morning.puzzle(2067)) }
}

test "a tag that's crowded against the buttons stays near its print" {
  expect_all_legible(Morning.eleventh.puzzle(17), turn: each(328, 329))
  expect_all_legible(Morning.tenth.puzzle(165), turn: 112)
}

test "three counts on one key stay apart and in view, at whichever edge that key is" {
  trails = ["qmpxx", "zmpxx", "aqpxx"].map(word => Trail { word, landed: 3 })
  field = Field.of(trails, trails.map(trail => trail.word)) else panic("unfair")
  for degrees in 0..360 {
    for size in canvases[..2] { expect_legible(Puzzle { field, degrees }, 0, size) }
  }
}

test "after any snowfall, the tags are beside their prints and hide nothing" (snowfall: u32) {
  set_time_limit(120s)
  for morning in Morning.all { expect_all_legible(morning.puzzle(snowfall)) }
}

test "at any turn, the prints and tags are in sight and clear of the buttons" (
  snowfall: u32,
  turn: Turn,
) {
  set_time_limit(120s)
  for morning in Morning.all[5..] { expect_all_legible(morning.puzzle(snowfall), turn: turn) }
}

test "a canvas with no room for the tags still gets them all" {
  field = Morning.twelfth.puzzle(0).field
  expect tags_on(field, 1, Camera.on_field(field, 0.0, Vector { x: 1.0, y: 1.0 })).size == 9
}

type Tenths = Int where -10 <= it <= 10

// Looks at each step closer, slid so far, on each canvas and with each trail bold.
fn each_closer_view(puzzle: Puzzle, turn: Turn, slide: Change, look: fn(Camera, Int)) {
  for size in canvases {
    var viewpoint = Viewpoint { turn }
    for _ in 0..4 {
      viewpoint = viewpoint.after(:closer, puzzle, size)
      camera = viewpoint.after(slide, puzzle, size).camera(puzzle, size)
      for bold in 0..puzzle.field.tracks.size { look(camera, bold) }
    }
  }
}

fn expect_tagged(puzzle: Puzzle, bold: Int, camera: Camera) {
  (tags, size) = (tags_on(puzzle.field, bold, camera), camera.size)
  buttons = top_left_of_buttons(puzzle, size)
  for tag in tags {
    Patch { middle, radius, stretch } = tag.patch
    expect radius + stretch <= middle.x <= size.x - radius - stretch
    expect radius <= middle.y <= size.y - 14.99 - radius
    expect middle.x + stretch + radius <= buttons.x or middle.y + radius <= buttons.y
  }

  expect tags.count(tag => tag.kind == :count)
    == puzzle.field.tracks.count(track => track.trail.missing() > 0)
  for at, letter in puzzle.field.tracks[bold].trail.visible().bytes {
    place = camera.to_screen(Vector.at(key_of(letter)))
    is_in_view = 0.0 <= place.x <= size.x and 0.0 <= place.y <= size.y
    expect tags.any(tag => tag.kind == :number and tag.text.contains("{at + 1}")) == is_in_view
  }
}

test "while closer, a number goes out of view with its print, and a count stays in sight" (
  snowfall: u32,
  turn: Turn,
  right: Tenths,
  down: Tenths,
) {
  set_time_limit(120s)
  for morning in [Morning.fifth, Morning.eleventh, Morning.twelfth] {
    puzzle = morning.puzzle(snowfall)
    each_closer_view(
      puzzle,
      turn,
      :slide(F64(right), F64(down)),
      (camera, bold) => expect_tagged(puzzle, bold, camera),
    )
  }
}

test "a count whose print is out of view is at the nearest edge, level with it" {
  puzzle = Morning.third.puzzle(0)
  size = Vector { x: 800.0, y: 600.0 }
  whole = Viewpoint {}.camera(puzzle, size)
  (print, middle) = each(
    ((-900.0, 250.0), (19.05, 250.0)),
    ((1700.0, 250.0), (780.95, 250.0)),
    ((330.0, -900.0), (330.0, 13.0)),
    ((330.0, 1500.0), (330.0, 574.0)),
    ((-900.0, -900.0), (19.05, 13.0)),
    // The buttons are here.
    ((1700.0, 550.0), (742.95, 550.0)),
  )
  focus = Vector.at(key_of('k')) - (Vector { x: print.0, y: print.1 } - size / 2.0) / 200.0
  tags = tags_on(puzzle.field, 0, Camera { ..whole, focus, key_size: 200.0 })
  count = tags.first_where(tag => tag.kind == :count) else panic("there's no count")
  expect count.patch.middle.x.is_near(middle.0, 0.01)
    and count.patch.middle.y.is_near(middle.1, 0.01)
}

// Prints, numbers and other counts may be in the way. A random search found these crowded edges.
test "a count doesn't go far from the nearest place to its print that can be seen" {
  (morning, snowfall) = each(
    (Morning.fifth, 128),
    (Morning.eleventh, 119),
    (Morning.eleventh, 238),
    (Morning.twelfth, 238),
  )
  puzzle = morning.puzzle(snowfall)
  for slide in [Change.slide(-4.0, -7.0), :slide(-7.0, 0.0), :slide(0.0, -5.0), :slide(9.0, 9.0)] {
    each_closer_view(puzzle, 0, slide, (camera, bold) => {
      buttons = top_left_of_buttons(puzzle, camera.size)
      for tag in tags_on(puzzle.field, bold, camera) {
        print = camera.to_screen(Vector.at(tag.spot))
        y = print.y.clamp(0.0, camera.size.y - 15.0)
        x = print.x.clamp(0.0, if y > buttons.y { buttons.x } else { camera.size.x })
        expect gap(tag, Vector { x, y }) < 80.0 + 0.3 * camera.key_size
      }
    })
  }
}
