import ./helpers { Tiny, phrase, plate_of, tiny_text }

fn found(listing: Str, marked: Str, desired_growth: Int = 0) -> List<Text> {
  Searcher(Vocabulary.parse(listing))
    .lines(plate_of(marked), desired_growth)
    .map(
      line => line.words.map(word => word.spelling).join(" ")
        + if line.has_ending() { "" } else { "?" }
    )
}

test "an ending may be several words away, and a word with none is left out" {
  expect found("cry: clan a plan panama man", "a [c]anal") == ["plan panama a man a"]
}

test "a word with an ending in sight comes before one whose ending is further off" {
  expect found("cry: b a aaaaaaaab", "[]baaaaaaaa") == ["aaaaaaaab", "b?"]
}

test "the same letters are spelled in the way that reads as grammar" {
  nouns = "name person: Dennis\n"
  expect found(nouns + "past_intransitive: sinned\nconjunction: sin ned", "Dennis[]")[0] == "sinned"
  expect found(nouns + "conjunction: sinned\npresent_transitive: sin\nname: Ned", "Dennis[]")[0]
    == "sin Ned"
}

test "he takes a longer way round if more letters are wanted" {
  listing = "name: star nostar\nadverb: on"
  expect found(listing, "[]rats")[0] == "star"
  expect found(listing, "[]rats", desired_growth: 20)[0] == "nostar on"
}

fn whims_by_word(known: Vocabulary, seed: Int) -> Map<Text, Int> {
  whims = Searcher(known, seed).whims
  Map.of_pairs(List.filled_by(whims.size, at => (known.entries[at].word.spelling, whims[at])))
}

test "a word keeps its whim when others are taught or banned" (seed: Int) {
  own = Vocabulary.parse("noun: rat cat dog bat pig hog")
  before = whims_by_word(own.revised(Set(), phrase("emu gnu yak zebu")), seed)
  after = whims_by_word(own.revised(Set.of(["rat", "dogs"]), phrase("ape gnu yak zebu")), seed)
  expect whims_by_word(own, seed).all((word, whim) => before[word] == whim)
  expect after.all((word, whim) => word == "ape" or before[word] == whim)
}

test "he has a distaste for a third of the taught words, as of his own" {
  spellings = vocabulary.standard().entries.map(entry => entry.word)
  for known in [vocabulary.standard(), Vocabulary.parse("").revised(Set(), spellings)] {
    expect Searcher(known, 1).whims.count(whim => whim > 0) * 100 / spellings.size is 31..=35
  }
}

fn is_closer(line: Line) -> Bool { line.words.size == 1 and line.has_ending() }

test "with no effort to spare, he still has five endings and every word that closes" (
  taught: [Tiny; 16],
  first: Tiny,
  desired_growth: u8,
) {
  words = Set.of(taught.map(tiny_text)).keys()
  searcher = Searcher(Vocabulary.parse("").revised(Set(), phrase(words.join(" "))))
  plate = plate_of("[]{tiny_text(first)}")
  all_lines = searcher.lines(plate, desired_growth)
  few_lines = Searcher { ..searcher, max_effort: 0 }.lines(plate, desired_growth)
  expect few_lines == all_lines.filter(line => few_lines.has(line))
  expect few_lines.filter(is_closer) == all_lines.filter(is_closer)
  expect few_lines == all_lines or few_lines.count(line => line.has_ending()) >= 5
}

test "with no effort to spare, no taught word loses one of the first five places" (
  listed: [Tiny; 16],
  others: [Tiny; 16],
  first: Tiny,
  desired_growth: u8,
) {
  own = Set.of(listed.map(tiny_text))
  taught = Set.of(others.map(tiny_text)).difference(own)
  known =
    Vocabulary.parse("name: {own.keys().join(" ")}").revised(Set(), phrase(taught.keys().join(" ")))
  searcher = Searcher(known)
  plate = plate_of("[]{tiny_text(first)}")
  all_lines = searcher.lines(plate, desired_growth)
  few_lines = Searcher { ..searcher, max_effort: 0 }.lines_taught_first(plate, desired_growth)
  expect few_lines.all(line => all_lines.has(line))
  expect few_lines.count(is_closer) == all_lines.count(is_closer)
  expect first_kinds(few_lines, taught) == first_kinds(all_lines, taught)
}

// For the five lines that rank highest, whether each is for a word of his own, and is far off.
fn first_kinds(lines: [Line], taught: Set<Text>) -> List<(Bool, Bool)> {
  kinds =
    lines.map(line => (not taught.has(line.words[0].spelling), not line.has_ending())).sorted()
  copy kinds.first_items(5)
}

expect Searcher(vocabulary.standard().revised(Set.of(["rat"]), [])).max_effort is none
