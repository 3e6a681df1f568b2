test "a turned trail is described as it looks, and not as it lies on the keyboard" {
  expect describe_trail(Trail.whole("ws"), 90) == "Tracks in the snow. Hop 1 left, 0.25 down."
}
