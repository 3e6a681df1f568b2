fn headings(trail: Trail) -> List<F64> {
  marks_of(trail).map(mark => mark.heading.to_degrees().round())
}

test "each print faces the next, and the last faces the way it came, whatever is missing" {
  expect headings(Trail.whole("wesa")) == [0.0, 127.0, 180.0, 180.0]
  expect headings(Trail { word: each("wesaq", "wesap"), landed: 4 }) == [0.0, 127.0, 180.0, 180.0]
}

test "only the last print of an interrupted trail has wing marks, even on a key it has been to" {
  expect marks_of(Trail { word: "palace", landed: 4 }).map(mark => mark.has_wings)
    == [false, false, false, true]
  expect not marks_of(Trail.whole("palace")).any(mark => mark.has_wings)
}

test "a doubled letter that the robin didn't reach leaves no deep print" {
  expect not marks_of(Trail { word: "seaweed", landed: 4 }).any(mark => mark.is_deep)
  expect marks_of(Trail.whole("seaweed")).map(mark => mark.is_deep)
    == [false, true, false, false, true, false]
}
