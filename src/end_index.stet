// The vocabulary as it runs outward at one end, arranged for finding words among letters. Words are
// named by their position in the vocabulary.
import ./plate { End }
import ./vocabulary { Vocabulary }

// The first `size` letters of some words. The last two fields are positions of other prefixes, and
// let a text be searched for all the words in one pass, by Aho and Corasick's method.
pub data Prefix {
  size: Size = 0,
  words: List<Size> = [],
  whole_words: List<Size> = [],  // Those that have no more letters.
  shorter: Size = empty,         // The longest shorter prefix that this one ends with.
  shorter_word: Size = empty,    // The longest of those that's a whole word.
}

const empty = 0

// The prefixes are a tree, so that a long word isn't stored again for each of its letters.
pub type EndIndex {
  pub readonly letters: List<List<u8>>,
  pub readonly prefixes: List<Prefix>,
  longer: Map<(Size, u8), Size>,  // From a prefix and the next letter.
}

pub fn EndIndex.new(known: Vocabulary, end: End) -> EndIndex {
  var index = EndIndex { letters: [], prefixes: [Prefix {}], longer: Map() }
  for word, entry in known.entries {
    letters = end.outward(entry.word.letters)
    var at: Size = empty
    for passed, letter in letters {
      at = index.longer.get_or_insert((at, letter), index.prefixes.size)
      if at == index.prefixes.size { index.prefixes.push(Prefix { size: passed + 1 }) }
      index.prefixes[at].words.push(word)
    }

    index.prefixes[at].whole_words.push(word)
    index.letters.push(letters)
  }

  index.link()
  index
}

// Each prefix's links are found from those of shorter ones.
fn EndIndex.link(edit self) {
  var branches = @longer.entry_list()
  branches.sort_by_int(branch => @prefixes[branch.value].size)
  for branch in branches {
    (from, letter) = branch.key
    if from == empty { continue }
    shorter = @step(@prefixes[from].shorter, letter)
    @prefixes[branch.value].shorter = shorter
    @prefixes[branch.value].shorter_word = @last_word(shorter)
  }
}

// The longest prefix that this one ends with, once the letter has been added.
fn EndIndex.step(self, prefix: Size, letter: u8) -> Size {
  var at = prefix
  loop {
    if @longer.get((at, letter)) is some(next) { return next }
    if at == empty { return empty }
    at = @prefixes[at].shorter
  }
}

fn EndIndex.last_word(self, prefix: Size) -> Size {
  if @prefixes[prefix].whole_words.is_empty() { @prefixes[prefix].shorter_word } else { prefix }
}

// For each count from 0 to all of these letters, the longest prefix that so many of them end with.
pub fn EndIndex.scan(self, letters: [u8]) -> List<Size> {
  var found = List<Size>.filled(letters.size + 1, empty)
  for at, letter in letters { found[at + 1] = @step(found[at], letter) }
  found
}

// Passes on this prefix and each other that it ends with, apart from the empty one.
pub fn EndIndex.each_last_prefix(self, prefix: Size, visit: fn(Size)) {
  var at = prefix
  while at != empty {
    visit(at)
    at = @prefixes[at].shorter
  }
}

// Passes on the size of each word that this prefix ends with.
pub fn EndIndex.each_last_word(self, prefix: Size, visit: fn(Size)) {
  var at = @last_word(prefix)
  while at != empty {
    visit(@prefixes[at].size)
    at = @prefixes[at].shorter_word
  }
}

// The words that absorb some of these letters, and then those that absorb them all.
pub fn EndIndex.fitting(self, hanging: [u8]) -> List<Size> {
  var words = List<Size>(), at: Size = empty
  for letter in hanging {
    words.extend(@prefixes[at].whole_words)
    at = @longer.get((at, letter)) else return words
  }

  words.extend(@prefixes[at].words)
  words
}
