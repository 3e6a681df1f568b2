test "the robin touches down on each letter's key in turn" {
  keys = [(2.75, 2.0), (5.25, 1.0), (7.0, 0.0), (8.25, 1.0), (8.25, 1.0)]
  for position, (x, y) in keys {
    pose = Visit { word: "chill", seconds: landing_time(position) }.pose(false)
    expect (pose.point - Vector { x, y }).length() < 0.001 and pose.height.abs() < 0.001
  }
}

test "the robin jumps on the spot for a doubled letter" {
  pose = Visit { word: "chill", seconds: (landing_time(3) + landing_time(4)) / 2.0 }.pose(false)
  expect pose.point == Vector { x: 8.25, y: 1.0 } and pose.height > 0.3
}
