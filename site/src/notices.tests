test "a turned trail is described as it looks, and not as it lies on the keyboard" {
  expect describe_trail(Trail.whole("ws"), 90) == "Tracks in the snow. Hop 1 left, 0.25 down."
}

test "a hop along a row is told alike, whichever way up the keyboard is" {
  for degrees in [-180, -90, 0, 90] {
    expect describe_trail(Trail.whole("we"), degrees)
      == describe_trail(Trail.whole("ew"), (degrees + 360) % 360 - 180)
  }
}
