test "each letter leaves a print on its key" {
  expect prints_of("snow").map(print => (print.spot.x, print.spot.y))
    == [(5, 4), (23, 8), (32, 0), (4, 0)]
}

test "a doubled letter leaves one deep print, but one that comes back later leaves another" {
  expect prints_of("needle").map(print => (print.from, print.to, print.is_deep()))
    == [(0, 1, false), (1, 3, true), (3, 4, false), (4, 5, false), (5, 6, false)]
}

test "an interrupted trail counts its missing letters, and not its missing prints" {
  trail = Trail { word: "snowball", landed: 4 }
  expect trail.prints() == prints_of("snow")
  expect trail.missing() == 4
  expect Trail.whole("snowball").missing() == 0
}
