// Tells the kinds of line in a reply apart, and takes them to pieces, for tests.
import ./board { Side }

// The rim is indented furthest, then the inscription, and then the numbered lines.
pub fn is_rim_row(line: Str) -> Bool { line.starts_with("     ") }

pub fn is_inscription(line: Str) -> Bool { line.starts_with("    ") and not is_rim_row(line) }

// A proposal or a hint, which has a number, a word and a description.
pub fn is_numbered(line: Str) -> Bool { line.starts_with("  ") and line[2].is_digit() }

pub fn numbered_word(line: Str) -> Text { line.words_n(3)[1] }

pub fn description(line: Str) -> Text { line.words_n(3)[2] }

// The side and the words that he says he has cut, with their capitals.
pub fn announced(line: Str) -> (Side, List<Text>)? {
  (name, some(rest)) = (try line.strip_prefix("He answers on the ")).cut(':') else return none
  (try Side.from_name(name), quotation(rest).words().map(word => copy word))
}

// The first text in double quotes.
pub fn quotation(line: Str) -> Text { line.split('"').list()[1] }
