import ./board { around_rim }

test "every letter has a place of its own" {
  size = each(1..=max_letters)
  expect draw(List.filled(size, u8('a'))).join("").count("A") == size
}

expect draw("level") == ["    V", " E     E", "    +", " L     L", ""]
expect draw(List.filled(max_letters, u8('a'))).all(row => row.size <= 74)
expect draw(List.filled(max_letters + 1, u8('a'))).is_empty()

// There are more positions than letters, but no two positions have the same letter in both runs.
test "the letters go clockwise from the bottom, in order" {
  size = each(1..=max_letters)
  run = each(1, 26)
  letters = List.filled_by(size, at => u8('a' + at / run % 26))
  expect around_rim(draw(letters)) == letters.utf8_lossy()
}

test "the two halves are mirror images" {
  rows = draw(List.filled(each(1..=max_letters), u8('a')))
  center = rows.filter_map(row => row.find('+'))[0]
  for row in rows {
    full = row.pad_end(2 * center + 1).bytes
    expect full == full.reversed()
  }
}
