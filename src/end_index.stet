// The vocabulary as it runs outward at one end, arranged for finding words among letters. Words are
// named by their position in the vocabulary.
import ./plate { End }
import ./vocabulary { Vocabulary }

// The first `size` letters of some words, which are those of `parent` and then `letter`. The links
// to shorter prefixes let a text be searched for all the words in one pass, by Aho and Corasick's
// method.
data Prefix {
  size: u32 = 0,
  parent: u32 = empty,
  letter: u8 = 0,
  first: u32 = 0,             // Where its words begin in alphabetical order...
  count: u32 = 0,             // ...how many there are...
  whole_count: u32 = 0,       // ...and how many of those, which come first, have no more letters.
  shorter: u32 = empty,       // The longest shorter prefix that this one ends with.
  shorter_word: u32 = empty,  // The longest of those that's a whole word.
}

const empty = 0

// The prefixes are a tree, so that a long word isn't stored again for each of its letters.
pub type EndIndex {
  pub readonly letters: List<List<u8>>,
  alphabetical: List<Size>,
  prefixes: List<Prefix> = [Prefix {}],

  // From a prefix and the next letter. Most prefixes come right after their parent, and aren't
  // here.
  branches: Map<(Size, u8), Size> = Map(),
}

pub fn EndIndex.new(known: Vocabulary, end: End) -> EndIndex {
  letters = known.entries.map(entry => end.outward(entry.word.letters))
  alphabetical =
    List<Size>.filled_by(letters.size, word => word).sorted_by(word => letters[word][..])
  var index = EndIndex { letters, alphabetical }
  for rank, word in alphabetical {
    var at: Size = empty
    for letter in letters[word] {
      at = index.longer(at, letter) else index.add_prefix(at, letter, rank)
      index.prefixes[at].count += 1
    }

    index.prefixes[at].whole_count += 1
  }

  index.link()
  index
}

fn EndIndex.add_prefix(edit self, parent: Size, letter: u8, first: Size) -> Size {
  at = @prefixes.size
  if at != parent + 1 { @branches[(parent, letter)] = at }
  size = @prefixes[parent].size + 1
  @prefixes.push(Prefix { size, parent: u32(parent), letter, first: u32(first) })
  at
}

fn EndIndex.longer(self, prefix: Size, letter: u8) -> Size? {
  if @prefixes.get(prefix + 1) is some(next) and next.parent == prefix and next.letter == letter {
    return prefix + 1
  }

  try @branches.get((prefix, letter))
}

// Each prefix's links are found from those of shorter ones.
fn EndIndex.link(edit self) {
  var shortest_first = List.filled_by(@prefixes.size, at => at)
  shortest_first.sort_by_int(at => @prefixes[at].size)
  for at in shortest_first {
    prefix = @prefixes[at]
    if prefix.size <= 1 { continue }
    shorter = @step(@prefixes[prefix.parent].shorter, prefix.letter)
    @prefixes[at].shorter = u32(shorter)
    @prefixes[at].shorter_word = u32(@last_word(shorter))
  }
}

pub fn EndIndex.size(self, prefix: Size) -> Size { @prefixes[prefix].size }

// The words that begin with a prefix, in alphabetical order.
pub fn EndIndex.words(self, prefix: Size) -> [Size] {
  @alphabetical[@prefixes[prefix].first..][..@prefixes[prefix].count]
}

// The longest prefix that this one ends with, once the letter has been added.
fn EndIndex.step(self, prefix: Size, letter: u8) -> Size {
  var at = prefix
  loop {
    if @longer(at, letter) is some(next) { return next }
    if at == empty { return empty }
    at = @prefixes[at].shorter
  }
}

fn EndIndex.last_word(self, prefix: Size) -> Size {
  if @prefixes[prefix].whole_count == 0 { @prefixes[prefix].shorter_word } else { prefix }
}

// For each count from 0 to all of these letters, the longest prefix that they end with once that
// many have been taken off their end.
pub fn EndIndex.scan(self, letters: [u8]) -> List<u32> {
  var found = List<u32>.filled(letters.size + 1, empty), prefix: Size = empty
  for at, letter in letters {
    prefix = @step(prefix, letter)
    found[letters.size - 1 - at] = u32(prefix)
  }

  found
}

// Passes on this prefix and each other that it ends with, apart from the empty one.
pub fn EndIndex.each_last_prefix(self, prefix: Size, visit: fn(Size)) {
  var at = prefix
  while at != empty {
    visit(at)
    at = @prefixes[at].shorter
  }
}

// Passes on the size of each word that this prefix ends with.
pub fn EndIndex.each_last_word(self, prefix: Size, visit: fn(Size)) {
  var at = @last_word(prefix)
  while at != empty {
    visit(@prefixes[at].size)
    at = @prefixes[at].shorter_word
  }
}

// The words that absorb some of these letters, and then those that absorb them all.
pub fn EndIndex.fitting(self, hanging: [u8]) -> List<Size> {
  var words = List<Size>(), at: Size = empty
  for letter in hanging {
    words.extend(@words(at)[..@prefixes[at].whole_count])
    at = @longer(at, letter) else return words
  }

  words + @words(at).sorted()
}
