// Puts a plate into words for the player.
import ./plate { Overhang, Plate }
import ./word { is_lower, is_prose, letters_in, spelled }

// The letters of a line in lower case, with just these of its marks among them.
spec fn letters_and(marks: [u8], line: [u8]) -> [u8] {
  line.flat_map(byte => match byte {
    'a'..='z' => [byte]
    'A'..='Z' => [byte + 32]
    else => if marks.has(byte) { [byte] } else { [] }
  })
}

// Whether a line has just the plate's letters, with one pair of brackets around those that hang.
spec fn brackets_overhang(line: [u8], plate: Plate) -> Bool {
  hanging = plate.overhang() else return false
  letters = spelled(plate.words)
  size = hanging.letters.size
  letters_and("[]", line) == match hanging.end {
    :left => ['['] + letters[..size] + [']'] + letters[size..]
    :right => letters[..letters.size - size] + ['['] + letters[letters.size - size..] + [']']
  }
}

// Whether a line has just the plate's letters, with one mark at its middle.
spec fn marks_middle(line: [u8], plate: Plate) -> Bool {
  letters_and("(|)", line) == around_middle(spelled(plate.words), plate.half_letters())
}

spec fn around_middle(letters: [u8], half_letters: Int) -> [u8] {
  at = half_letters / 2
  if half_letters % 2 == 0 {
    letters[..at] + ['|'] + letters[at..]
  } else {
    letters[..at] + ['(', letters[at], ')'] + letters[at + 1..]
  }
}

// Whether a line has just the plate's letters. If some hang, it marks them and the middle, and if
// none do, it reads the same backward.
pub spec fn is_inscription(line: Text, plate: Plate) -> Bool {
  opaque
  letters_in(line) == spelled(plate.words)
    and if plate.overhang() is none {
      letters_in(line).reversed() == letters_in(line)
    } else {
      brackets_overhang(line, plate) and marks_middle(line, plate)
    }
}

// The line that shows a plate, given its text.
pub fn inscription(text: Str, plate: Plate) -> Text {
  proved require is_prose(text) and letters_in(text) == spelled(plate.words)
  claim is_inscription(result, plate)

  shown: Text = if plate.is_closed() { text } else { marked(without_final_mark(text), plate) }
  proof indenting(shown)
  "    {shown}"
}

proof fn indenting(line: [u8]) {
  claim letters_in("    ".bytes + line) == letters_in(line)
  claim letters_and("[]", "    ".bytes + line) == letters_and("[]", line)
  claim letters_and("(|)", "    ".bytes + line) == letters_and("(|)", line)
}

fn without_final_mark(text: Str) -> Str {
  claim letters_in(result) == letters_in(text) and if is_prose(text) { is_prose(result) }

  if text.bytes.last() is some('.' | '?' | '!') { text[..text.size - 1] } else { text }
}

// The inscription's text, with (parentheses) or a bar at its middle, and [brackets] around the
// hanging letters.
fn marked(text: Str, plate: Plate) -> Text {
  proved require is_prose(text) and letters_in(text) == spelled(plate.words)
  claim letters_in(result) == spelled(plate.words)
  claim if plate.overhang() is not none {
    brackets_overhang(result, plate) and marks_middle(result, plate)
  }

  hanging = plate.overhang() else return text
  size = word.letters_of(text).size
  first = if hanging.end == :left { 0 } else { size - hanging.letters.size }
  line = with_brackets(with_middle(text, plate.half_letters()), first, first + hanging.letters.size)
  if hanging.end == :left { "{line} ..." } else { "... {line}" }
}

fn with_middle(text: Str, half_letters: Int) -> Text {
  spec letters = letters_in(text)
  proved require is_prose(text) and 0 <= half_letters <= 2 * letters.size
  claim letters_in(result) == letters and lacks("[]", result)
  claim letters_and("(|)", result) == around_middle(letters, half_letters)

  at = letter_offset(text, half_letters / 2)
  if half_letters % 2 == 0 {
    proof barring(text.bytes[..at], text.bytes[at..])
    return "{text[..at]}|{text[at..]}"
  }

  // The letter in parentheses is the one at the middle, and the rest come after it.
  prove text.bytes[at..] == text.bytes[at..at + 1] + text.bytes[at + 1..]
  prove letters_in(text.bytes[at..at + 1]) == [letters[half_letters / 2]]
  prove letters_in(text.bytes[at + 1..]) == letters[half_letters / 2 + 1..]
  proof parenthesizing(text.bytes[..at], text.bytes[at..at + 1], text.bytes[at + 1..])
  "{text[..at]}({text[at..at + 1]}){text[at + 1..]}"
}

// Puts brackets around the letters at positions `from..to`.
fn with_brackets(text: Str, from: Int, to: Int) -> Text {
  spec letters = letters_in(text)
  proved require lacks("[]", text) and 0 <= from < to <= letters.size
  claim letters_in(result) == letters and letters_and("(|)", result) == letters_and("(|)", text)
  claim letters_and("[]", result)
    == letters[..from] + ['['] + letters[from..to] + [']'] + letters[to..]

  start = letter_offset(text, from)
  stop = letter_offset(text, to - 1) + 1

  // What comes before `start` and after `stop` accounts for the other letters, so just the ones
  // that were asked for lie between.
  prove text.bytes == text.bytes[..stop] + text.bytes[stop..]
  prove letters_in(text.bytes[start..stop]) == letters[from..to]
  proof bracketing(text.bytes[..start], text.bytes[start..stop], text.bytes[stop..])
  "{text[..start]}[{text[start..stop]}]{text[stop..]}"
}

// Where in a text the letter at this position is, or its size if it has only that many letters.
fn letter_offset(text: Str, position: Int) -> Size {
  spec letters = letters_in(text)
  proved require 0 <= position <= letters.size
  claim result <= text.size and letters_in(text.bytes[..result]) == letters[..position]
  claim letters_in(text.bytes[result..]) == letters[position..]
  claim if position < letters.size { result < text.size and text[result].is_letter() }

  var passed = 0
  for at, byte in text.bytes {
    invariant passed == letters_in(text.bytes[..at]).size and passed <= position

    if not byte.is_letter() { continue }
    if passed == position { return at }
    passed += 1
  }

  text.size
}

spec fn lacks(marks: [u8], line: [u8]) -> Bool {
  every byte in line { not marks.has(byte) }
}

proof fn barring(before: [u8], after: [u8]) {
  require lacks("(|)", before), lacks("(|)", after)
  claim letters_and("(|)", before + ['|'] + after) == letters_in(before) + ['|'] + letters_in(after)

  without_marks("(|)", before)  // Neither side has a mark...
  without_marks("(|)", after)   // ...so the bar is the only one.
}

proof fn parenthesizing(before: [u8], inside: [u8], after: [u8]) {
  require lacks("(|)", before), lacks("(|)", inside), lacks("(|)", after)
  claim letters_and("(|)", before + ['('] + inside + [')'] + after)
    == letters_in(before) + ['('] + letters_in(inside) + [')'] + letters_in(after)

  without_marks("(|)", before)
  without_marks("(|)", inside)  // So the parentheses hold only letters...
  without_marks("(|)", after)   // ...and are the only marks.
}

proof fn bracketing(before: [u8], inside: [u8], after: [u8]) {
  spec text = before + inside + after
  spec line = before + ['['] + inside + [']'] + after

  require lacks("[]", before), lacks("[]", inside), lacks("[]", after)

  claim letters_in(line) == letters_in(text)
  claim letters_and("(|)", line) == letters_and("(|)", text)
  claim letters_and("[]", line)
    == letters_in(before) + ['['] + letters_in(inside) + [']'] + letters_in(after)

  without_marks("[]", before)
  without_marks("[]", inside)
  without_marks("[]", after)
}

proof fn without_marks(marks: [u8], line: [u8]) {
  require lacks(marks, line)
  claim letters_and(marks, line) == letters_in(line)
}

// The hanging letters, in reading order.
pub fn hanging_letters(hanging: Overhang) -> Text {
  proved require is_lower(hanging.letters)
  claim letters_in(result)
    == if hanging.end == :left { hanging.letters.reversed() } else { hanging.letters }

  capitals(hanging.end.outward(hanging.letters))
}

// The letters that would absorb an overhang, in reading order, with a dash on their outer side.
pub fn wanted_letters(hanging: Overhang) -> Text {
  proved require is_lower(hanging.letters)
  claim letters_in(result).size == hanging.letters.size
    and hanging.is_mirrored_by(letters_in(result))

  letters = capitals(hanging.end.opposite().outward(hanging.letters))
  if hanging.end == :left { "{letters}-" } else { "-{letters}" }
}

fn capitals(letters: [u8]) -> Text {
  proved require is_lower(letters)
  claim letters_in(result) == letters

  letters.utf8_lossy().upper_ascii()
}
