// Helpers that several modules' tests share.
import ./plate { End, Plate }
import ./word { Word }

pub fn phrase(text: Str) -> List<Word> {
  text.words().map(spelling => Word.of(spelling) else panic("not a word"))
}

// Starts a plate from a text such as "[c]anal" or "a []rat", whose brackets mark the middle.
pub fn plate_of(marked: Str) -> Plate {
  before = word.letters_of(marked.cut('[').0).size
  through = word.letters_of(marked.cut(']').0).size
  words = phrase(marked.replace("[", "").replace("]", ""))
  Plate.begin(words, before + through) else panic("it doesn't mirror there")
}

pub fn add(plate: Plate, end: End, text: Str) -> Plate {
  plate.extended(end, phrase(text)) else panic("it doesn't fit")
}

// A word of up to four letters out of two, so that generated words often fit each other.
pub type Tiny = Int where 2 <= it < 32

pub fn tiny_text(tiny: Tiny) -> Text {
  tiny.to_radix(2, 1)[1..].replace("0", "a").replace("1", "b")
}
