// Reads what the player types.
import unicode
import ./lists { Change }
import ./plate { End }
import ./word { Phrase, Word }

pub type Command =
  | offer(words: Phrase, end: End?)
  | pick(number: Int)
  | order(Order)
  | look
  | change(Change)
  | show_lists
  | keep(file_name: Text)

// The commands of the game itself that take nothing. Each is typed as a slash and its name.
pub table Order | summary: Str {
  hint          | "see the ending that he has in mind for each proposal"
  finish        | "have him cut the first of those endings"
  undo          | "take back your last turn, and his answer to it"
  new           | "start a blank plate"
  help          | "show this list"
  quit          | "leave the workshop"
}

pub table Mistake | message: Str {
  not_letters     | "He has punches only for the letters A to Z."
  no_word         | "There is no word in that."
  unknown_command | "There is no such command. /help lists them."
}

pub fn parse(line: [u8]) -> Command {
  text = unicode.trim(line.utf8() else fail Mistake.not_letters)
  if text.is_empty() { return :look }
  if text.to_int() is some(number) { return :pick(number) }
  command = text.strip_prefix("/") else return :offer(parse_phrase(text), none)
  (name, rest) = unicode.split_prefix_where(command, c => not c.is_space())
  if End.from_name(name.lower_ascii()) is some(end) { return :offer(parse_phrase(rest), end) }
  match name.lower_ascii() {
    "teach" => :change(:teach(parse_phrase(rest)))
    "ban" => :change(:ban(parse_phrase(rest)))
    "nonames" if rest.is_empty() => :change(:no_names)
    "words" if rest.is_empty() => :show_lists
    "keep" => :keep(unicode.trim(rest))
    else => :order(Order.from_name(command.lower_ascii()) else fail Mistake.unknown_command)
  }
}

// Punctuation only separates words, apart from an apostrophe inside one.
fn parse_phrase(text: Str) -> Phrase {
  plain = text.replace("’", "'")
  var words = List<Word>()
  for piece in unicode.split_where(plain, is_separator) {
    spelling = piece.trim_chars("'")
    if not spelling.is_empty() { words.push(Word.of(spelling) else fail Mistake.not_letters) }
  }

  Phrase.of(words) else fail Mistake.no_word
}

fn is_separator(c: Char) -> Bool {
  c != '\'' and (c.is_space() or unicode.is_punctuation_or_symbol(c))
}
