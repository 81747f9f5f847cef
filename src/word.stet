// Words, and the letters in them that a palindrome counts.

pub type Word { pub readonly spelling: Text, pub readonly letters: List<u8> }
  claim @letters == letters_in(@spelling)
  claim @letters.size > 0
  claim is_prose(@spelling)

pub type Phrase = List<Word> where it.size > 0

// Whether a text has only letters, spaces and the punctuation of a sentence.
pub spec fn is_prose(text: [u8]) -> Bool {
  every byte in text {
    byte is 'a'..='z' | 'A'..='Z' | '\'' | ' ' | ',' | '.' | '?' | '!'
  }
}

pub spec fn is_lower(letters: [u8]) -> Bool {
  every letter in letters { letter is 'a'..='z' }
}

// The letters of a text in lower case, without its spaces and punctuation.
pub spec fn letters_in(text: [u8]) -> [u8] {
  claim is_lower(result)

  text.flat_map(byte => match byte {
    'a'..='z' => [byte]
    'A'..='Z' => [byte + 32]
    else => []
  })
}

pub fn letters_of(text: Str) -> List<u8> {
  claim result == letters_in(text)

  text.bytes.filter(byte => byte.is_letter()).map(byte => byte.lower_ascii())
}

// Returns none unless the spelling is of the letters A to Z, with any apostrophes among them.
pub fn Word.of(spelling: Str) -> Word? {
  letters = letters_of(spelling)
  if letters.is_empty() or spelling.bytes.any(byte => not byte.is_letter() and byte != '\'') {
    return none
  }

  Word { spelling, letters }
}

// What tells words apart. Apostrophes do, and capitals don't.
pub fn Word.key(self) -> Text { @spelling.lower_ascii() }

pub proof fn key_keeps_letters(word: Word) {
  claim letters_in(word.key()) == word.letters and is_prose(word.key())
}

// The letters of these words, in reading order.
pub spec fn spelled(words: [Word]) -> [u8] {
  claim is_lower(result)

  words.flat_map(word => word.letters)
}

pub fn spell(words: [Word]) -> List<u8> {
  claim result == spelled(words)

  words.flat_map(word => word.letters)
}

expect letters_of("Madam, I'm Adam.") == "madamimadam".bytes
expect Word.of("I'm") is some(word) and word.letters == "im".bytes
expect ["", "'", "r2d2", "café", "two words"].all(spelling => Word.of(spelling) is none)
