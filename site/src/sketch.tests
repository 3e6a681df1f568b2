fn places(rings: [Ring]) -> List<(F64, F64)> {
  rings.map(ring => (ring.point.x.round_to(3), ring.point.y.round_to(3)))
}

test "the right word's rings lie on the prints" {
  expect places(sketch("snow", Trail.whole("snow"), each(true, false)))
    == [(1.25, 1.0), (5.75, 2.0), (8.0, 0.0), (1.0, 0.0)]
}

test "any other word starts on the first print, and goes its own way" {
  expect places(sketch("col", Trail.whole("snow"), true)) == [(1.25, 1.0), (6.5, -1.0), (6.75, 0.0)]
}

test "while the angle is a secret, the first hop goes the trail's way at its own length" {
  expect places(sketch("rq", Trail.whole("weed"), false)) == [(1.0, 0.0), (4.0, 0.0)]
  expect places(sketch("rq", Trail.whole("weed"), true)) == [(1.0, 0.0), (-2.0, 0.0)]
}

test "there are no rings for no letters, or for those that the robin didn't land on" {
  trail = Trail { word: "cookie", landed: 4 }
  expect sketch("", trail, false) == []
  expect sketch("cookie", trail, true).map(ring => ring.is_deep) == [false, true, false]
}
