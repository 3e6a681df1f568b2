test "each row runs left to right, a key apart, with the stagger of a real keyboard" {
  indents = [0, 1, 3]
  for row, letters in rows {
    for column, letter in letters.bytes {
      expect key_of(letter) == Spot { x: indents[row] + 4 * column, y: 4 * row }
    }
  }
}

test "the rows have every letter once" {
  expect rows.join("").bytes.sorted() == "abcdefghijklmnopqrstuvwxyz".bytes
}
