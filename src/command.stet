// Reads what the player types.
import unicode
import ./lists { Change }
import ./plate { End }
import ./word { Phrase, Word }

pub type Command =
  | offer(words: Phrase, end: End?)
  | pick(number: Int)
  | look
  | change(Change)
  | show_lists
  | keep(file_name: Text)
  | hint
  | finish
  | undo
  | new
  | help
  | quit

// The names that can follow a slash, in the order of /help. A player who offers one as a word is
// reminded of the command if `reminds` is true. The first seven have no reminder on purpose.
pub table Order | takes: Str | reminds: Bool | summary: Str {
  left          | "WORDS"    | false         | "offer words for the left end"
  right         | "WORDS"    | false         | "offer words for the right end"
  teach         | "WORDS"    | false         | "teach him words, or lift your ban on them"
  ban           | "WORDS"    | false         | "ban words of his own, or have him forget taught ones"
  nonames       | ""         | false         | "ban every word that he knows only as a person's name"
  words         | ""         | false         | "list the words that you have taught and banned"
  keep          | "FILE"     | false         | "save those lists, to start with them next time by --words FILE"
  hint          | ""         | true          | "see the ending that he has in mind for each proposal"
  finish        | ""         | true          | "have him cut the first of those endings"
  undo          | ""         | true          | "take back your last turn, and his answer to it"
  new           | ""         | true          | "start a blank plate"
  help          | ""         | true          | "show this list"
  quit          | ""         | true          | "leave the workshop"
}

pub table Mistake | message: Str {
  not_letters     | "He has punches only for the letters A to Z."
  no_word         | "There is no word in that."
  unknown_command | "There is no such command. /help lists them."
}

pub fn parse(line: [u8]) -> Command {
  text = unicode.trim(line.utf8() else fail Mistake.not_letters)
  if text.is_empty() { return :look }
  if text.to_int() is some(number) { return :pick(number) }
  command = text.strip_prefix("/") else return :offer(parse_phrase(text), none)
  (name, rest) = unicode.split_prefix_where(command, c => not c.is_space())
  order = Order.from_name(name.lower_ascii()) else fail Mistake.unknown_command
  if order.takes.is_empty() and not rest.is_empty() { fail Mistake.unknown_command }
  match order {
    :left => :offer(parse_phrase(rest), :left)
    :right => :offer(parse_phrase(rest), :right)
    :teach => :change(:teach(parse_phrase(rest)))
    :ban => :change(:ban(parse_phrase(rest)))
    :nonames => :change(:no_names)
    :words => :show_lists
    :keep => :keep(unicode.trim(rest))
    :hint => :hint
    :finish => :finish
    :undo => :undo
    :new => :new
    :help => :help
    :quit => :quit
  }
}

// Punctuation only separates words, apart from an apostrophe inside one.
fn parse_phrase(text: Str) -> Phrase {
  plain = text.replace("’", "'")
  var words = List<Word>()
  for piece in unicode.split_where(plain, is_separator) {
    spelling = piece.trim_chars("'")
    if not spelling.is_empty() { words.push(Word.of(spelling) else fail Mistake.not_letters) }
  }

  Phrase.of(words) else fail Mistake.no_word
}

fn is_separator(c: Char) -> Bool {
  c != '\'' and (c.is_space() or unicode.is_punctuation_or_symbol(c))
}
