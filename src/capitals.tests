// Plays with words that are taught and typed with any capitals, and checks each word that he
// writes.
import ./board { backward }
import ./replies { announced, description, is_inscription, is_numbered, numbered_word, quotation }
import ./vocabulary { Vocabulary }
import ./workshop { Workshop }

const listing = """
  name person: Dennis
  mass word: Greek
  adjective: Roman
  plural beast: rats
  copula: was
  """

const own: List<Text> = ["Dennis", "Greek", "Roman", "rats", "was"]

// Their shapes suggest different classes.
const strange: List<Text> = ["mcdonald", "zorks", "oddly", "zorked", "i've"]

// Each bit makes a letter a capital. Half of the words have none, since any makes one a name.
data Capitals { has_any: Bool, bits: u8 }

fn Capitals.on(self, word: Str) -> Text {
  letters = word.lower_ascii().bytes
  List
    .filled_by(letters.size, at => {
      if @has_any and ((Int(@bits) >> at) & 1) == 1 {
        letters[at].upper_ascii()
      } else {
        letters[at]
      }
    })
    .utf8_lossy()
}

// How each word should be written inside a sentence, by its spelling in lower case.
type Spellings { right: Map<Text, Text> = Map() }

fn Spellings.add(edit self, spelling: Text) { @right[spelling.lower_ascii()] = spelling }

fn Spellings.check_word(self, word: Str) { expect word == @right[word.lower_ascii()] }

fn Spellings.check_sentences(self, text: Str) {
  var begins_sentence = true
  for piece in text.replace("...", "").words() {
    word = piece.bytes.filter(byte => byte.is_letter() or byte == '\'').utf8_lossy()
    right = @right[word.lower_ascii()]
    expect word == if begins_sentence { right[..1].upper_ascii() + right[1..] } else { right }
    begins_sentence = piece.bytes.any(byte => ".?!".has(byte))
  }
}

fn Spellings.check_reply(self, reply: [Text]) {
  for line in reply {
    if announced(line) is some((_, words)) {
      for word in words { @check_word(word) }
    } else if is_inscription(line) {
      @check_sentences(line)
    } else if is_numbered(line) {
      @check_word(numbered_word(line))
      if reply[0] == "He has these endings in mind:" { @check_sentences(description(line)) }
    } else {
      if line.starts_with("\"") { @check_sentences(quotation(line)) }
      for quoted in line.words().filter(word => word.starts_with("'")) {
        @check_word(quoted.trim_chars(ascii_set("',.")))
      }
    }
  }
}

test "each word has the right capitals on the plate, in the hints and in the explanation" (
  taught: [Capitals?; 5],
  mirrors: [Capitals; 10],
  typed: [Capitals; 10],
  first: u8,
  rest: [u8?; 3],
) {
  words = own + strange
  var spellings = Spellings {}
  for word in own { spellings.add(word) }

  // He's taught each word backward, so that he has endings.
  var lessons = List.filled_by(words.size, at => mirrors[at].on(backward(words[at])))
  for at, word in strange {
    spellings.add((taught[at] else typed[own.size + at]).on(word))
    if taught[at] is some(capitals) { lessons.push(capitals.on(word)) }
  }

  for lesson in lessons { spellings.add(lesson) }
  var bench = Workshop(Vocabulary.parse(listing))
  _ = bench.reply("/teach {lessons.join(" ")}")
  picks = ([first] + rest.filter_map(pick => pick)).map(pick => Int(pick) % words.size)
  offer = picks.map(at => typed[at].on(words[at])).join(" ")
  for line in [offer, "/hint", "/finish", "/left {offer}", "/hint", "/finish"] {
    spellings.check_reply(bench.reply(line))
  }

  expect bench.reply("").last() == "The inscription is closed."
}
