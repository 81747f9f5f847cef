// Draws a closed inscription around the rim of its plate. It reads from the bottom in either
// direction, and its middle is at the top.
import math { pi }

// A plate with more letters than this would be wider than the screen.
const max_letters = 96

// The least distance between letters, in rows. Any closer, and two could round to one place.
const letter_spacing = 1.15

// Returns no rows if the inscription is too long to draw.
pub fn draw(letters: [u8]) -> List<Text> {
  if letters.size > max_letters { return [] }

  // One place is left empty at the bottom, between the two ends.
  places = F64(letters.size + 1)
  radius = max(rounded((places * letter_spacing / (2.0 * pi)).ceil()), 2)

  // A column is about half as wide as a row is tall.
  var rows = List.filled(2 * radius + 1, List.filled(4 * radius + 1, u8(' ')))
  rows[radius][2 * radius] = '+'
  for at, letter in letters {
    from_middle = 2 * at + 1 - letters.size  // In halves of a letter.
    angle = pi * F64(from_middle.abs()) / places
    row = radius - rounded(F64(radius) * angle.cos())
    column = 2 * radius + from_middle.sign() * rounded(F64(2 * radius) * angle.sin())
    rows[row][column] = letter.upper_ascii()
  }

  rows.map(row => row.utf8_lossy().trim_end())
}

fn rounded(x: F64) -> Int { x.round().to_int() else panic("a plate is small") }
