test "a print is numbered by its letters, however often the trail comes back to it" {
  prints = prints_of("needle")
  expect prints.map(print => numbers_at(prints, print.spot)) == ["1", "2+3, 6", "4", "5", "2+3, 6"]
}
