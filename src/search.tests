import ./helpers { phrase, plate_of }

fn found(listing: Str, marked: Str, wanted_letters: Int = 0) -> List<Text> {
  Searcher(Vocabulary.parse(listing))
    .lines(plate_of(marked), wanted_letters)
    .map(
      line => line.words.map(word => word.spelling).join(" ")
        + if line.cost is none { "?" } else { "" }
    )
}

test "an ending may be several words away, and a word with none is left out" {
  expect found("cry: clan a plan panama man", "a [c]anal") == ["plan panama a man a"]
}

test "a word with an ending in sight comes before one whose ending is further off" {
  expect found("cry: b a aaaaaaaab", "[]baaaaaaaa") == ["aaaaaaaab", "b?"]
}

test "the same letters are spelled in the way that reads as grammar" {
  nouns = "name person: Dennis\n"
  expect found(nouns + "past_intransitive: sinned\nconjunction: sin ned", "Dennis[]")[0] == "sinned"
  expect found(nouns + "conjunction: sinned\npresent_transitive: sin\nname: Ned", "Dennis[]")[0]
    == "sin Ned"
}

test "he takes a longer way round if more letters are wanted" {
  listing = "name: star nostar\nadverb: on"
  expect found(listing, "[]rats")[0] == "star"
  expect found(listing, "[]rats", wanted_letters: 20)[0] == "nostar on"
}

fn whims_by_word(known: Vocabulary, seed: Int) -> Map<Text, Int> {
  whims = Searcher(known, seed).whims
  Map.of_pairs(List.filled_by(whims.size, at => (known.entries[at].word.spelling, whims[at])))
}

test "a word keeps its whim when others are taught or banned" (seed: Int) {
  own = Vocabulary.parse("noun: rat cat dog bat pig hog")
  before = whims_by_word(own.revised(Set(), phrase("emu gnu yak zebu")), seed)
  after = whims_by_word(own.revised(Set.of(["rat", "dogs"]), phrase("ape gnu yak zebu")), seed)
  expect whims_by_word(own, seed).all((word, whim) => before[word] == whim)
  expect after.all((word, whim) => word == "ape" or before[word] == whim)
}

test "he has a distaste for a third of the taught words, as of his own" {
  spellings = vocabulary.standard().entries.map(entry => entry.word)
  for known in [vocabulary.standard(), Vocabulary.parse("").revised(Set(), spellings)] {
    expect Searcher(known, 1).whims.count(whim => whim > 0) * 100 / spellings.size is 31..=35
  }
}
