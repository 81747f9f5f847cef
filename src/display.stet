// Puts a plate into words for the player.
import ./plate { Overhang, Plate }
import ./word

// The inscription's text, with (parentheses) or a bar at its middle, and [brackets] around the
// hanging letters. `text` has to have the plate's letters.
pub fn marked(text: Str, plate: Plate) -> Text {
  hanging = plate.overhang() else return text
  size = word.letters_of(text).size
  first_hanging = if hanging.end == :left { 0 } else { size - hanging.letters.size }
  last_hanging = first_hanging + hanging.letters.size - 1
  middle = plate.half_letters()

  var out = "", at = 0
  for c in text.chars {
    if c is not 'a'..='z' | 'A'..='Z' {
      out.push_char(c)
      continue
    }

    if middle == 2 * at { out.add("|") }
    if at == first_hanging { out.add("[") }
    out.add(if middle == 2 * at + 1 { "({c})" } else { "{c}" })
    if at == last_hanging { out.add("]") }
    at += 1
  }

  if middle == 2 * size { out.add("|") }
  if hanging.end == :left { "{out} ..." } else { "... {out}" }
}

// The hanging letters, in reading order.
pub fn hanging_letters(hanging: Overhang) -> Text { capitals(hanging.end.outward(hanging.letters)) }

// The letters that would absorb an overhang, in reading order, with a dash on their outer side.
pub fn wanted_letters(hanging: Overhang) -> Text {
  letters = capitals(hanging.end.opposite().outward(hanging.letters))
  if hanging.end == :left { "{letters}-" } else { "-{letters}" }
}

fn capitals(letters: [u8]) -> Text { letters.utf8_lossy().upper_ascii() }
