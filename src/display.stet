// Lays out what the player sees: the help, the lists, the proposals and the plate.
import ./command { Order }
import ./engraver { Proposal }
import ./explanation
import ./lists { Lists }
import ./plate { Overhang, Plate }
import ./reading { read_words }
import ./rim
import ./vocabulary { Vocabulary }
import ./word { Word, is_lower, is_prose, letters_in, spell, spelled }

pub fn greeting() -> List<Text> {
  [
    "THE TWO-WAY INSCRIPTION",
    "",
    "A blank plate spins on the engraver's bench. Whatever is cut on its rim must read the same "
      + "in both directions. Offer a word, and he will answer at the opposite end. He is fond of "
      + "words such as star, devil, banana and wolf. /help lists the commands.",
  ]
}

pub fn help() -> List<Text> {
  offers: List<Text> = [
    help_line("WORDS", "offer a word or a phrase for the end that wants letters"),
    help_line("NUMBER", "take one of his proposals"),
  ]
  orders = Order.all.map(order => help_line("/{order.name} {order.takes}", order.summary))
  offers + orders + [
    "[Brackets] hold the hanging letters, and (a) or | marks the middle.",
    "Taught words come first in his proposals, ahead of his own.",
    "/keep replaces a file only if it's empty, or holds exactly what /keep wrote in this run, or "
      + "what --words read with no skipped line and no comment.",
    "In a --words file, # and the rest of its line are a comment.",
  ]
}

fn help_line(usage: Str, summary: Str) -> Text { "  {usage.pad_end(13)} {summary}" }

// Any word may be offered, even "undo", but the player may have meant the command. It's meant that
// some names, such as "left" and "words", get no reminder. The Order table says which.
pub fn command_reminder(words: [Word]) -> List<Text> {
  [word] = words else return []
  order = Order.from_name(word.spelling.lower_ascii()) else return []
  if not order.reminds { return [] }
  ["(That was taken as a word. For the command, type /{order.name}.)"]
}

pub fn word_lists(lists: Lists) -> List<Text> {
  [listed("Taught", lists.taught_words()), listed("Banned", lists.banned_words())]
}

fn listed(heading: Str, words: [Word]) -> Text {
  "{heading} ({words.size}):" + words.map(word => " {word.spelling}").join(",")
}

// The plate, and unless it's closed, what hangs and what he proposes.
pub fn screen(known: Vocabulary, plate: Plate, proposals: [Proposal]) -> List<Text> {
  claim any line in result { is_inscription(line, plate) }
  claim if plate.overhang() is not none { ends_with_proposals(result, proposals) }

  plate_line = inscription(punctuated(known, plate), plate)
  hanging = plate.overhang() else return closed_view(plate, plate_line)
  lines: List<Text> = [
    "",
    plate_line,
    "",
    "Hanging on the {hanging.end.name}: {hanging_letters(hanging)}. "
      + "The {hanging.end.opposite().name} end wants {wanted_letters(hanging)}",
    if proposals.is_empty() { "He has no word for it." } else { "He proposes:" },
  ]

  lines + List.filled_by(proposals.size, at => numbered(proposals, at, outlook(proposals[at])))
}

fn closed_view(plate: Plate, plate_line: Text) -> List<Text> {
  claim result.has(plate_line)

  var lines: List<Text> = [""]
  for row in rim.draw(spell(plate.words)) { lines.push("      {row}".trim_end()) }
  if lines.last() != "" { lines.push("") }
  lines + [plate_line, "", "The inscription is closed."]
}

// What follows the screen on the turn that closes a plate.
pub fn closing_speech(known: Vocabulary, plate: Plate) -> List<Text> {
  var lines = List<Text>()
  for paragraph in explanation.explain(read_words(known, plate.words)) { lines += ["", paragraph] }
  lines + ["", "Offer a word to build on outward, or type /new or /quit."]
}

pub fn hints(known: Vocabulary, proposals: [Proposal]) -> List<Text> {
  claim lists_endings(result, proposals)

  var endings = List<Text>()
  for at, proposal in proposals {
    invariant every position, earlier in proposals[..at] {
      if earlier.has_ending() {
        any line in endings { is_numbered(line, position + 1, earlier.cuts[0].word) }
      }
    }

    if proposal.has_ending() {
      endings.push(numbered(proposals, at, punctuated(known, proposal.last_plate())))
    }
  }

  if endings.is_empty() { return ["He has no ending in mind."] }
  ["He has these endings in mind:"] + endings
}

// Whether the last lines are the proposals, each under the number that takes it.
pub spec fn ends_with_proposals(lines: [Text], proposals: [Proposal]) -> Bool {
  lines.size >= proposals.size and every at, proposal in proposals {
    is_numbered(lines[lines.size - proposals.size + at], at + 1, proposal.cuts[0].word)
  }
}

// Whether each line below the heading has the number and the word of a proposal with an ending, and
// each such proposal has a line.
pub spec fn lists_endings(lines: [Text], proposals: [Proposal]) -> Bool {
  lines.size > 0
    and every line in lines[1..] {
      any at, proposal in proposals {
        proposal.has_ending() and is_numbered(line, at + 1, proposal.cuts[0].word)
      }
    }
    and every at, proposal in proposals {
      if proposal.has_ending() {
        any line in lines { is_numbered(line, at + 1, proposal.cuts[0].word) }
      }
    }
}

// Whether a line begins with this number, and then this word.
spec fn is_numbered(line: Text, number: Int, word: Word) -> Bool {
  line.starts_with("  {number}. {word.spelling} ")
}

// The line for the proposal at this position, with its number, its word and a description.
fn numbered(proposals: [Proposal], at: Size, description: Str) -> Text {
  claim is_numbered(result, at + 1, proposals[at].cuts[0].word)

  "  {at + 1}. {proposals[at].cuts[0].word.spelling.pad_end(10)} {description}"
}

fn outlook(proposal: Proposal) -> Text {
  hanging = proposal.cuts[0].plate.overhang() else return "closes the inscription"
  leaves = "leaves {hanging_letters(hanging)} on the {hanging.end.name}"
  if not proposal.has_ending() { return "{leaves}, with no ending in sight" }
  "{leaves}, {(proposal.cuts.size - 1).with_noun("word", "words")} from an ending"
}

fn punctuated(known: Vocabulary, plate: Plate) -> Text {
  claim letters_in(result) == spelled(plate.words) and is_prose(result)

  read_words(known, plate.words).text()
}

// The letters of a line in lower case, with just these of its marks among them.
spec fn letters_and(marks: [u8], line: [u8]) -> [u8] {
  line.flat_map(byte => match byte {
    'a'..='z' => [byte]
    'A'..='Z' => [byte + 32]
    else => if marks.has(byte) { [byte] } else { [] }
  })
}

// Whether a line has just the plate's letters, with one pair of brackets around those that hang.
spec fn brackets_overhang(line: [u8], plate: Plate) -> Bool {
  hanging = plate.overhang() else return false
  letters = spelled(plate.words)
  size = hanging.letters.size
  letters_and("[]", line) == match hanging.end {
    :left => ['['] + letters[..size] + [']'] + letters[size..]
    :right => letters[..letters.size - size] + ['['] + letters[letters.size - size..] + [']']
  }
}

// Whether a line has just the plate's letters, with one mark at its middle.
spec fn marks_middle(line: [u8], plate: Plate) -> Bool {
  letters_and("(|)", line) == around_middle(spelled(plate.words), plate.half_letters())
}

spec fn around_middle(letters: [u8], half_letters: Int) -> [u8] {
  at = half_letters / 2
  if half_letters % 2 == 0 {
    letters[..at] + ['|'] + letters[at..]
  } else {
    letters[..at] + ['(', letters[at], ')'] + letters[at + 1..]
  }
}

// Whether a line has just the plate's letters. If some hang, it marks them and the middle, and if
// none do, it reads the same backward.
pub spec fn is_inscription(line: Text, plate: Plate) -> Bool {
  opaque
  letters_in(line) == spelled(plate.words)
    and if plate.overhang() is none {
      letters_in(line).reversed() == letters_in(line)
    } else {
      brackets_overhang(line, plate) and marks_middle(line, plate)
    }
}

// The line that shows a plate, given its text.
fn inscription(text: Str, plate: Plate) -> Text {
  proved require is_prose(text) and letters_in(text) == spelled(plate.words)
  claim is_inscription(result, plate)

  shown: Text = if plate.is_closed() { text } else { marked(without_final_mark(text), plate) }
  proof indenting(shown)
  "    {shown}"
}

proof fn indenting(line: [u8]) {
  claim letters_in("    ".bytes + line) == letters_in(line)
  claim letters_and("[]", "    ".bytes + line) == letters_and("[]", line)
  claim letters_and("(|)", "    ".bytes + line) == letters_and("(|)", line)
}

fn without_final_mark(text: Str) -> Str {
  claim letters_in(result) == letters_in(text) and if is_prose(text) { is_prose(result) }

  if text.bytes.last() is some('.' | '?' | '!') { text[..text.size - 1] } else { text }
}

// The inscription's text, with (parentheses) or a bar at its middle, and [brackets] around the
// hanging letters.
fn marked(text: Str, plate: Plate) -> Text {
  proved require is_prose(text) and letters_in(text) == spelled(plate.words)
  claim letters_in(result) == spelled(plate.words)
  claim if plate.overhang() is not none {
    brackets_overhang(result, plate) and marks_middle(result, plate)
  }

  hanging = plate.overhang() else return text
  size = word.letters_of(text).size
  first = if hanging.end == :left { 0 } else { size - hanging.letters.size }
  line = with_brackets(with_middle(text, plate.half_letters()), first, first + hanging.letters.size)
  if hanging.end == :left { "{line} ..." } else { "... {line}" }
}

fn with_middle(text: Str, half_letters: Int) -> Text {
  spec letters = letters_in(text)
  proved require is_prose(text) and 0 <= half_letters <= 2 * letters.size
  claim letters_in(result) == letters and lacks("[]", result)
  claim letters_and("(|)", result) == around_middle(letters, half_letters)

  at = letter_offset(text, half_letters / 2)
  if half_letters % 2 == 0 {
    proof barring(text.bytes[..at], text.bytes[at..])
    return "{text[..at]}|{text[at..]}"
  }

  // The letter in parentheses is the one at the middle, and the rest come after it.
  prove text.bytes[at..] == text.bytes[at..at + 1] + text.bytes[at + 1..]
  prove letters_in(text.bytes[at..at + 1]) == [letters[half_letters / 2]]
  prove letters_in(text.bytes[at + 1..]) == letters[half_letters / 2 + 1..]
  proof parenthesizing(text.bytes[..at], text.bytes[at..at + 1], text.bytes[at + 1..])
  "{text[..at]}({text[at..at + 1]}){text[at + 1..]}"
}

// Puts brackets around the letters at positions `from..to`.
fn with_brackets(text: Str, from: Int, to: Int) -> Text {
  spec letters = letters_in(text)
  proved require lacks("[]", text) and 0 <= from < to <= letters.size
  claim letters_in(result) == letters and letters_and("(|)", result) == letters_and("(|)", text)
  claim letters_and("[]", result)
    == letters[..from] + ['['] + letters[from..to] + [']'] + letters[to..]

  start = letter_offset(text, from)
  stop = letter_offset(text, to - 1) + 1

  // What comes before `start` and after `stop` accounts for the other letters, so just the ones
  // that were asked for lie between.
  prove text.bytes == text.bytes[..stop] + text.bytes[stop..]
  prove letters_in(text.bytes[start..stop]) == letters[from..to]
  proof bracketing(text.bytes[..start], text.bytes[start..stop], text.bytes[stop..])
  "{text[..start]}[{text[start..stop]}]{text[stop..]}"
}

// Where in a text the letter at this position is, or its size if it has only that many letters.
fn letter_offset(text: Str, position: Int) -> Size {
  spec letters = letters_in(text)
  proved require 0 <= position <= letters.size
  claim result <= text.size and letters_in(text.bytes[..result]) == letters[..position]
  claim letters_in(text.bytes[result..]) == letters[position..]
  claim if position < letters.size { result < text.size and text[result].is_letter() }

  var passed = 0
  for at, byte in text.bytes {
    invariant passed == letters_in(text.bytes[..at]).size and passed <= position

    if not byte.is_letter() { continue }
    if passed == position { return at }
    passed += 1
  }

  text.size
}

spec fn lacks(marks: [u8], line: [u8]) -> Bool {
  every byte in line { not marks.has(byte) }
}

proof fn barring(before: [u8], after: [u8]) {
  require lacks("(|)", before), lacks("(|)", after)
  claim letters_and("(|)", before + ['|'] + after) == letters_in(before) + ['|'] + letters_in(after)

  without_marks("(|)", before)  // Neither side has a mark...
  without_marks("(|)", after)   // ...so the bar is the only one.
}

proof fn parenthesizing(before: [u8], inside: [u8], after: [u8]) {
  require lacks("(|)", before), lacks("(|)", inside), lacks("(|)", after)
  claim letters_and("(|)", before + ['('] + inside + [')'] + after)
    == letters_in(before) + ['('] + letters_in(inside) + [')'] + letters_in(after)

  without_marks("(|)", before)
  without_marks("(|)", inside)  // So the parentheses hold only letters...
  without_marks("(|)", after)   // ...and are the only marks.
}

proof fn bracketing(before: [u8], inside: [u8], after: [u8]) {
  spec text = before + inside + after
  spec line = before + ['['] + inside + [']'] + after

  require lacks("[]", before), lacks("[]", inside), lacks("[]", after)

  claim letters_in(line) == letters_in(text)
  claim letters_and("(|)", line) == letters_and("(|)", text)
  claim letters_and("[]", line)
    == letters_in(before) + ['['] + letters_in(inside) + [']'] + letters_in(after)

  without_marks("[]", before)
  without_marks("[]", inside)
  without_marks("[]", after)
}

proof fn without_marks(marks: [u8], line: [u8]) {
  require lacks(marks, line)
  claim letters_and(marks, line) == letters_in(line)
}

// The hanging letters, in reading order.
fn hanging_letters(hanging: Overhang) -> Text {
  proved require is_lower(hanging.letters)
  claim letters_in(result)
    == if hanging.end == :left { hanging.letters.reversed() } else { hanging.letters }

  capitals(hanging.end.outward(hanging.letters))
}

// The letters that would absorb an overhang, in reading order, with a dash on their outer side.
fn wanted_letters(hanging: Overhang) -> Text {
  proved require is_lower(hanging.letters)
  claim letters_in(result).size == hanging.letters.size
    and hanging.is_mirrored_by(letters_in(result))

  letters = capitals(hanging.end.opposite().outward(hanging.letters))
  if hanging.end == :left { "{letters}-" } else { "-{letters}" }
}

fn capitals(letters: [u8]) -> Text {
  proved require is_lower(letters)
  claim letters_in(result) == letters

  letters.utf8_lossy().upper_ascii()
}
